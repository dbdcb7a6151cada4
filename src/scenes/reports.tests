// An edit's report of the approved examples that it changed.
import json
import tasks
import server/scenarios { Reply, start }
import ../rulebook
import ../samples { sample_rulebook }
import ./random_steps { RulesStep, Sample, take_step, toggle }
import ./steps {
  approved, first_change, first_scholar, marked, marked_fields, propose, put_rule, put_rulebook,
  revision, sign_up, spell, with_server,
}

with scenarios

fn sample_without(rule: Str) -> Text {
  var book = json.decode<rulebook.Rulebook>(sample_rulebook())
  book.rules.retain(it => it.name != rule)
  json.encode(book)
}

fn changed_words(report: Reply) -> List<Text> {
  json.parse(report.body).at("changes").at("items").items().map(it => it.at("word").text())
}

// The verdict, the form at which the derivations parted, and each side's reading and step.
fn parting_in(report: Reply) -> Text {
  sides = ["before", "after"].map(
    side => first_change(
      report,
      ["rank", "spelling", "step.rule", "step.to"].map(field => "parted.{side}.{field}"),
    )
  )

  "{first_change(report, ["verdict", "parted.form"])}: {sides.join(", ")}".replace(`"`, "'")
}

// An example may be approved or withdrawn before each step.
data Turn { toggled_example: Sample? = none, step: RulesStep }
type Turns = List<Turn> where it.size <= 10

test "an edit reports which approved examples changed, and where they parted" {
  with_server(() => {
    bat = first_scholar()
    id = approved(bat, "/examples", "Qota", "хот")
    _ = approved(bat, "/examples", "nom", "ном")
    _ = propose(bat, "/examples", "aqa", "ах")
    _ = bat.post("/examples/{approved(bat, "/examples", "qara", "хар")}/withdraw", "")

    preview = put_rule(bat, "q", "к", "base=1&preview=true")
    expect revision(bat) == 1
    report = put_rule(bat, "q", "к", "base=1")
    expect report.json_at("tally") == `{"replayed":2,"passing":1,"changed":1,"broken":1,"fixed":0}`
    expect report.json_at("changes.items")
      == `[{"example":"`
        + id
        + `","word":"Qota","expected":"хот","verdict":"broken",`
        + `"before":{"best":"хот","marked":"хот","expected_rank":1,"candidates":1,"cut_short":false},`
        + `"after":{"best":"кот","marked":"кот","expected_rank":null,"candidates":1,"cut_short":false},`
        + `"parted":{"shared_steps":2,"form":"qоt","before":{"rank":1,"spelling":"хот",`
        + `"marked":"хот","step":`
        + `{"kind":"rewrite","rule":"q","at":0,"from":"q","to":"х","cost":0,"result":"хоt"}},`
        + `"after":{"rank":1,"spelling":"кот","marked":"кот","step":`
        + `{"kind":"rewrite","rule":"q","at":0,"from":"q","to":"к","cost":0,"result":"коt"}}}}]`
    expect preview.json_at("changes") == report.json_at("changes")

    expect put_rule(bat, "q", "х", "base=2").text_at("changes.items.0.verdict") == "fixed"
    expect bat.get("/revisions/2").body == report.body
    expect bat.get("/revisions").int_at("items.0.tally.fixed") == 1
    expect bat.get("/revisions/4").status() == 404
  })
}

test "a report is read in pages, and revisions are listed from the newest" {
  with_server(() => {
    bat = first_scholar()
    for (word, spelling) in [("qota", "хот"), ("qar-a", "хар"), ("aqa", "ах")] {
      _ = approved(bat, "/examples", word, spelling)
    }

    expect put_rule(bat, "q", "к", "base=1").status() == 200
    first = bat.get("/revisions/2?limit=2")
    rest = bat.get("/revisions/2?limit=2&from={first.text_at("changes.next")}")
    expect changed_words(first) == ["qota", "qar-a"] and changed_words(rest) == ["aqa"]
    expect rest.json_at("changes.next") == "null"
    expect first.int_at("tally.broken") == 3 and rest.json_at("tally") == first.json_at("tally")

    again = put_rule(bat, "q", "к", "base=2")
    expect again.int_at("revision") == 3 and changed_words(again).is_empty()
    listed = bat.get("/revisions")
    expect json.parse(listed.body).at("items").items().map(it => it.at("revision").int())
      == [3, 2, 1]
    expect not listed.body.contains(`"changes"`) and bat.get("/revisions/0").status() == 404
  })
}

test "a report marks a letter that an edit leaves uncovered" {
  with_server(() => {
    bat = first_scholar()
    _ = approved(bat, "/examples", "nom", "ном")
    preview = bat.put("/rulebook?base=1&preview=true", sample_without("o"))
    saved = put_rulebook(bat, sample_without("o"))
    start([])
    for report in [preview, saved, bat.get("/revisions/2")] {
      expect first_change(report, marked_fields) == `"ном" "н[o]м" "ном" "н[o]м"`
      expect first_change(report, ["verdict", "after.best", "parted.after.spelling"])
        == `"broken" "нoм" "нoм"`  // Each o is Latin.
    }
  })
}

test "an edit of the rules isn't reported as an exception taking over" {
  with_server(() => {
    bat = first_scholar()
    for list in ["/exceptions", "/examples"] { _ = approved(bat, list, "kümün", "хүн") }
    (preview, book) = ("/rulebook?base=1&preview=true", sample_rulebook())
    added = `"rules": [{"name":"final-ün","from":"ün","to":"","right":"#"},`
    expect parting_in(bat.put(preview, book.replace(`"rules": [`, added)))
      == "'respelled' 'kümün': 3 'хүмэн' 'hidden-n' 'н', 2 'хүм' 'final-ün' ''"
    expect parting_in(bat.put(preview, book.replace(`{"to": "н", "cost": 1}`, "")))
      == "'respelled' 'kümün': 3 'хүмэн' 'hidden-n' 'н', 2 'хүм' 'hidden-n' ''"
  })
}

test "an edit that cuts a list short isn't blamed on the rule whose reading was cut" {
  with_server(() => {
    bat = sign_up("bat", :scholar)
    book = `{"rules":[{"name":"q","from":"q","to":"х","alternatives":[{"to":"к","cost":9}]},`
      + `{"name":"a","from":"a","to":"а"},{"name":"l","from":"l","to":"л"}]}`
    expect put_rulebook(bat, book).status() == 200
    _ = approved(bat, "/examples", "qalalalalala", "халалалалала")
    rule = `{"name":"a","from":"a","to":"а","alternatives":[{"to":""}]}`
    report = bat.put("/rulebook/rules/a?base=1", rule)
    expect parting_in(report)
      == "'respelled' 'хalalalalala': 1 'халалалалала' 'a' 'а', 2 'хлалалалала' 'a' ''"
    expect report.int_at("changes.items.0.parted.shared_steps") == 1
  })
}

test "an example that's approved during an edit isn't left out of its report" {
  with_server(() => {
    bat = first_scholar()
    id = propose(bat, "/examples", "qota", "хот").text_at("id")
    replies = simulate(only: [], () => tasks.map_index(2, i => {
      if i == 0 {
        put_rule(bat, "q", "к", "base=1")
      } else {
        bat.post("/examples/{id}/approve", "")
      }
    }))

    // The store refuses a revision that leaves one out, which would get a 500.
    expect replies[1].status() == 200
    if replies[0].status() != 200 {
      expect replies[0].text_at("error") == "overtaken"
      expect put_rule(bat, "q", "к", "base=1").int_at("tally.broken") == 1
    }
  })
}

// A replay runs on a trial copy of the rules, and this compares it with the ones that are in force.
test "a report names just the approved examples whose answers a cataloger sees change" (
  turns: Turns,
) {
  set_time_limit(120s)
  with_server(() => {
    bat = sign_up("bat", :scholar)
    var examples = Map<Text, Text>(), exceptions = Map<Text, Text>()
    for sample in Sample.all { _ = toggle(bat, "/examples", edit examples, sample.word()) }
    for turn in [Turn { step: :restore_rulebook }] + turns {
      if turn.toggled_example is some(sample) {
        expect toggle(bat, "/examples", edit examples, sample.word()).status() == 200
      }

      before =
        Map.of(examples.keys(), word => (word, spell(bat, word).json_at("answer.candidates")))
      report = take_step(bat, edit exceptions, turn.step) else continue
      changed = examples.keys()
        .filter(word => spell(bat, word).json_at("answer.candidates") != before[word])
      reported = List.filled_by(
        report.int_at("changes.items.size"),
        at => report.text_at("changes.items.{at}.word"),
      )
      expect reported.sorted() == changed.sorted()
      for at, word in reported {
        was = json.parse(before[word]).root().item(0).at("marked").text()
        expect report.text_at("changes.items.{at}.before.marked") == was
        expect report.text_at("changes.items.{at}.after.marked") == marked(bat, word)
      }

      expect report.int_at("tally.replayed") == examples.size
      expect report.int_at("tally.changed") == changed.size
      expect report.int_at("tally.passing") == examples.keys()
        .count(word => spell(bat, word).text_at("answer.candidates.0.marked") == "хо")
      expect bat.get("/revisions/{revision(bat)}").body == report.body
    }
  })
}
