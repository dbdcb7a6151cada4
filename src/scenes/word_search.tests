// The search by several words and numbers.
import server/scenarios { TestClient, anonymous }
import ./steps {
  approved, expect_refused, first_scholar, found, found_by, history_title, lose_power_and_start,
  marked, propose, ranks_in, search_words, submit_in, submit_title, with_server,
}

with scenarios

// Returns the path of the submission in MS 1.
fn submit_uluses(cataloger: TestClient) -> Text {
  id = submit_title(cataloger, history_title, "MS 1").text_at("id")
  for _ in 0..2 { _ = submit_title(cataloger, "mongγol ulus", "MS 3") }
  for word in ["ulus", "mongγol"] { _ = submit_in(cataloger, word, "MS 2") }
  "/submissions/{id}"
}

test "a document is found once, when every word matches in any of its submissions" {
  with_server(() => {
    _ = submit_uluses(first_scholar())
    words = "УЛС, монгол улс"
    expect found_by(words) == ["MS 2: 1 1", "MS 3: 1 1", "MS 1: 1s 1"]
    expect search_words(words).json_at("items.2.matches.0")
      == `{"word":"улс","text":"Mongγol ulus-un teüke (1921).","rank":1,"stem":true}`
    expect search_words(words).text_at("items.0.matches.1.text") == "mongγol"

    cursor = search_words(words, "limit=2").text_at("next")
    rest = search_words(words, "limit=2&from={cursor}")
    expect ranks_in(rest) == ["MS 1: 1s 1"] and rest.json_at("next") == "null"

    expect found_by("улсын 1921") == ["MS 1: 1 1"] and found_by("улс ном").is_empty()
    expect found("улс") == `[{"document":"MS 2","text":"ulus","rank":1}]`
  })
}

test "a word is found by any finished spelling of it or its stem, even in a text" {
  with_server(() => {
    bat = first_scholar()
    _ = submit_title(bat, "usun-u erdeni-yin qotax", "MS 4", "limit=1")
    id = submit_in(bat, "usun nom", "MS 5").text_at("id")
    expect found_by("усан") == ["MS 5: 2", "MS 4: 2s"]
    expect found_by("эрдэн") == ["MS 4: 1s"] and found_by("хотоx").is_empty()
    expect bat.delete("/submissions/{id}/document").status() == 204
    expect found_by("усан") == ["MS 4: 2s"]
  })
}

test "a number finds a word that has it between hyphens, by the stem" {
  with_server(() => {
    bat = first_scholar()
    expect submit_title(bat, "1921\u{202f}dür", "MS 3").text_at("answer.line") == "[1][9][2][1]д"
    for at, title in ["1911-1921 on", "1921", "19210-dür 1921a"] {
      _ = submit_title(bat, title, "MS {4 + at}")
    }

    expect found_by("1921") == ["MS 5: 1", "MS 3: 1s", "MS 4: 1s"]
    expect found_by("1911") == ["MS 4: 1s"] and found("1921") == "[]"
    for other in ["dür", "1921a", "1911--1921", "1921-", "1911\u{2011}1921", "01921"] {
      expect found_by(other).is_empty()
    }
  })
}

test "a number in a word is found in a text, and when an exception joins the word to another" {
  with_server(() => {
    bat = first_scholar()
    _ = approved(bat, "/exceptions", "on 1921-dür", "онд")
    expect submit_title(bat, "on 1921\u{2011}dür", "MS 1").text_at("answer.line") == "онд"
    _ = submit_in(bat, "on\u{180e}1921", "MS 2")
    _ = submit_title(bat, "1921-dür 1921", "MS 3")
    for _ in 0..2 {
      expect found_by("1921") == ["MS 3: 1", "MS 1: 1s", "MS 2: 1s"]
      lose_power_and_start()
    }
  })
}

test "ordinary punctuation doesn't hide a title from readers" {
  with_server(() => {
    bat = first_scholar()
    _ = submit_title(bat, "1911-1921 on", "MS 1")
    lines = List.filled_by(4, at => {
      title = ["1911\u{2013}1921", "[1921]", "“nom”", "nom\u{1802} ulus\u{1803}"][at]
      submit_title(bat, title, "MS {at + 2}").text_at("answer.line")
    })

    expect lines == ["1911\u{2013}1921", "[1921]", "“ном”", "ном\u{1802} улс\u{1803}"]
    expect found_by("1911 1921") == ["MS 2: 1 1", "MS 1: 1s 1s"]
    for years in ["1911-1921", "1911\u{2013}1921"] {
      expect search_words(years).body == search_words("1911 1921").body
    }

    expect found_by("1921") == ["MS 2: 1", "MS 3: 1", "MS 1: 1s"]
    expect found_by("“ном”") == ["MS 4: 1", "MS 5: 1"]
    expect_refused(submit_title(bat, "[…]", "MS 6"), "title")
    expect marked(bat, "“nom”") == "[“]ном[”]"
  })
}

test "the search by words follows an exception, though a kept title doesn't" {
  with_server(() => {
    bat = first_scholar()
    kept = submit_uluses(bat)
    _ = submit_title(bat, "teükü", "MS 6")
    expect found_by("тэүх") == ["MS 1: 1", "MS 6: 1"]
    id = propose(bat, "/exceptions", "teüke", "түүх").text_at("id")
    expect bat.post("/exceptions/{id}/approve?preview=true", "").status() == 200
    expect found_by("түүх").is_empty()

    expect bat.post("/exceptions/{id}/approve", "").status() == 200
    expect found_by("түүх") == ["MS 1: 1"] and found_by("тэүх") == ["MS 6: 1", "MS 1: 2"]
    expect bat.get(kept).text_at("answer.line") == "монгол улсын тэүх (1921)."
    expect bat.post("{kept}/respell", "").text_at("answer.line") == "монгол улсын түүх (1921)."
  })
}

test "withdrawing an exception regroups an old title's words in the search" {
  with_server(() => {
    bat = first_scholar()
    id = approved(bat, "/exceptions", "köke qota", "хөххот")
    _ = approved(bat, "/exceptions", "qota ger", "хот айл")
    kept = "/submissions/{submit_title(bat, "köke qota-yin nom", "MS 7").text_at("id")}"
    _ = submit_title(bat, "qota ger", "MS 8")
    expect found_by("хөххот") == ["MS 7: 1s"]
    expect found_by("айл") == ["MS 8: 1"] and found_by("хот") == ["MS 8: 1"]

    expect bat.post("/exceptions/{id}/withdraw", "").status() == 200
    for _ in 0..2 {
      expect found_by("хөххот").is_empty() and found_by("хот") == ["MS 8: 1", "MS 7: 1s"]
      expect bat.get(kept).int_at("answer.parts.size") == 3
      lose_power_and_start()
    }
  })
}

test "a search has 1 to 10 different words within 500 characters, or else a spelling" {
  with_server(() => {
    ten = "а б в г д е ж з й 1"
    for words in ["", "...", "{ten} 2", "{ten}-2", "[…]", "ө" + " ".repeat(500)] {
      expect_refused(search_words(words), "words")
    }

    for words in ["{ten} А И\u{306}", "{ten}-1", "ө".repeat(500)] {
      expect found_by(words).is_empty()
    }

    for query in ["", "spelling=", "spelling=a&words=a"] {
      expect_refused(anonymous().get("/search?{query}"), "spelling")
    }
  })
}

test "a page of documents goes on from its cursor after a removal, and any other starts again" {
  with_server(() => {
    bat = first_scholar()
    names: List<Text> = ["MS", "MS ", "ms", "\u{ff21}-&", "\u{20000}".repeat(500)]
    ids = names.reversed().map(it => submit_title(bat, "usun 1", it).text_at("id")).reversed()
    all = names.map(it => "{it}: 1")
    cursor = search_words("ус", "limit=2").text_at("next")
    expect found_by("ус") == all and ranks_in(search_words("1", "from={cursor}")) == all
    for other in ["nonsense", "{cursor}0", "{cursor}ff", "{cursor}-1"] {
      expect ranks_in(search_words("ус", "from={other}")) == all
    }

    for at in 0..2 { _ = bat.delete("/submissions/{ids[at]}/document") }
    expect ranks_in(search_words("УС.", "from={cursor}")) == all[2..]
  })
}
