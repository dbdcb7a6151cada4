// The characters that stand for a hyphen in a romanized word.
import json
import server/scenarios
import ../catalog_model { separators }
import ../samples { sample_rulebook }
import ./steps {
  approved, best, expect_refused, first_scholar, found, found_by, lose_power_and_start, marked,
  parts_in, propose, put_rule, put_rulebook, spell, submit_in, submit_title, with_server,
}

with scenarios

test "a word with one of the script's separators gets the answer that it gets with a hyphen" {
  with_server(() => {
    bat = first_scholar()
    plain = spell(bat, "ulus-un")
    expect plain.int_at("answer.candidates.size") == 1 and marked(bat, "ulus-un") == "улсын"
    expect plain.int_at("answer.candidates.0.steps.size") == 6
    expect plain.text_at("answer.candidates.0.steps.0.result") == "uls-un"
    for separator in separators {
      reply = spell(bat, "ulus{separator}un")
      expect reply.text_at("text") == "ulus{separator}un"
      expect reply.json_at("answer") == plain.json_at("answer")
      expect spell(bat, separator.repeat(64)).status() == 200
      expect_refused(spell(bat, separator.repeat(65)), "text")
    }

    expect marked(bat, "qar\u{180e}a\u{202f}yin") == "харын"
    expect marked(bat, "nom\u{202f}x") == "ном[-][x]" and marked(bat, "nom\u{2011}") == "ном[-]"
    expect marked(bat, "ulus\u{a0}un") == "улас[\u{a0}]ун"
  })
}

test "an exception is for its word with any separators, and a word has only one" {
  with_server(() => {
    bat = first_scholar()
    _ = approved(bat, "/exceptions", "kümün", "хүн")
    _ = approved(bat, "/exceptions", "sin\u{180e}e", "шинэ")
    expect best(bat, "kümün\u{202f}ü") == "хүний by stem_exception"
    expect best(bat, "sin\u{2011}e\u{202f}dür") == "шинэд by stem_exception"
    expect bat.get("/exceptions").text_at("items.1.word") == "sin\u{180e}e"
    for separator in separators {
      expect best(bat, "sin{separator}e") == "шинэ by exception"
      id = propose(bat, "/exceptions", "sin{separator}e", "шин").text_at("id")
      expect bat.post("/exceptions/{id}/approve", "").text_at("error") == "has_exception"
    }
  })
}

test "both searches find a word with the script's separators, which is kept as it was typed" {
  with_server(() => {
    (bat, title) = (first_scholar(), "Köke qota\u{202f}yin qar\u{180e}a nom")
    _ = approved(bat, "/exceptions", "köke qota", "хөххот")
    reply = submit_title(bat, title, "MS 1")
    expect parts_in(reply).join("|")
      == "word:Köke qota\u{202f}yin|gap: |word:qar\u{180e}a|gap: |word:nom"
    expect reply.text_at("answer.line") == "хөххотын хар ном"
    _ = submit_in(bat, "ulus\u{202f}un", "MS 2")
    for _ in 0..2 {
      expect found_by("хөххот хар") == ["MS 1: 1s 1"] and found_by("улс") == ["MS 2: 1s"]
      expect json.parse(found("улсын"))
          .root()
          .items()
          .map(it => (it.at("document").text(), it.at("text").text(), it.at("rank").int()))
        == [("MS 2", "ulus\u{202f}un", 1)]
      lose_power_and_start()
    }
  })
}

test "an example with one of the script's separators is replayed with a hyphen" {
  with_server(() => {
    bat = first_scholar()
    _ = approved(bat, "/examples", "nom\u{202f}un", "номын")
    book = sample_rulebook().replace(`"ɨн"`, `"ɨнх"`)
    report = bat.put("/rulebook?base=1&preview=true", book)
    shown = ["word", "verdict", "before.best", "after.best", "parted.form"].map(
      field => report.text_at("changes.items.0.{field}")
    )
    expect shown == ["nom\u{202f}un", "broken", "номын", "номынх", "ном-un"]
  })
}

test "the script's separators aren't hyphens in a spelling, a rulebook or a search" {
  with_server(() => {
    bat = first_scholar()
    _ = approved(bat, "/exceptions", "nom", "а-б")
    _ = submit_in(bat, "nom", "MS 1")
    expect found_by("а-б") == ["MS 1: 1"] and found("а-б") != "[]"
    for separator in separators[1..] {
      expect_refused(propose(bat, "/exceptions", "ab", "а{separator}б"), "spelling")
      book = sample_rulebook().replace(`"-a"`, json.quote("{separator}a"))
      expect_refused(put_rulebook(bat, book), "suffixes[0].forms")
      expect found_by("а{separator}б").is_empty() and found("а{separator}б") == "[]"
    }

    expect put_rule(bat, "q", "\u{2011}", "base=1").status() == 200
    expect marked(bat, "q") == "[\u{2011}]"
  })
}
