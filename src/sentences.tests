import unicode
import ./samples { Sample }

fn kinds(body: Str) -> List<Kind> { samples.sentences_of([body]).map(sentence => sentence.kind) }

fn attested(body: Str) -> List<Text> {
  sentence = samples.sentences_of([body])[0]
  sentence.words.filter(word => sentence.attests(word.form)).map(word => word.form.written)
}

fn spellings_by_sentence(body: Str) -> List<(Kind, List<Text>)> {
  samples.sentences_of([body]).map(each => (each.kind, each.words.map(word => word.form.spelling)))
}

test "one message can have each kind of sentence" {
  expect kinds("Mo lọ sí oko. Mo lo si oko. See you soon. What a nice café. 12.")
    == [:marked, :unmarked, :not_yoruba, :not_yoruba, :not_yoruba]
}

test "marked names don't make a sentence marked" {
  expect kinds(each("Odabo, Adébáyọ̀ Ọláìyá", "Adébáyọ̀ nko?")) == [:unmarked]
}

test "underdots alone, or a stray tone, don't make a sentence marked" {
  expect kinds(each("Ọkọ mi ti lọ ṣiṣẹ.", "Mo fe ra ọkọ̀ kan.")) == [:unmarked]
}

const marked_opening = "Ẹ kú àárọ̀, ṣé ẹ wà dáadáa? Bàbá àti ìyá wà ní ilé."

test "a marked message vouches for a sentence with one tone, even on its first word" {
  sentence = each("Mo ti jáde lo.", "Bàbá ti jade.", "Ó ti jade.", "Mo ri BÀBÁ mi.")
  expect kinds("{marked_opening} {sentence}") == [:marked, :marked, :marked]
  expect kinds(sentence) == [:unmarked]
}

test "a marked message doesn't vouch for underdots, or for a tone on a name or a foreign word" {
  sentence =
    each("Mo ra oko.", "Ọkọ mi ti jade.", "Mo ra ẹja.", "Ọkọ Bísí ti de.", "Mo lọ si café.")
  expect kinds("{marked_opening} {sentence}") == [:marked, :marked, :unmarked]
}

test "a word without a tone is a spelling only in a marked sentence" {
  expect attested("Mo lọ sí oko pẹ̀lú Sam.") == ["Mo", "lọ", "sí", "oko", "pẹ̀lú"]
  expect attested("Mo lọ si oko pelu Adébáyọ̀.") == ["Adébáyọ̀"]
  expect attested("The word for car is ọkọ̀, not oko.") == ["ọkọ̀"]
}

test "names don't count for or against a sentence" {
  expect kinds("Mo lọ sí Stratford Upon Avon.") == [:marked]
  expect kinds("Mo ri ilé Adébáyọ̀ Ọláìyá.") == [:unmarked]
}

test "a marked word isn't taken for the English one with its letters" {
  expect kinds("Ó ṣéé gbé. Ṣéé ṣéé?") == [:marked, :marked]
}

test "only a message's Yoruba sentences can vouch for another" {
  expect kinds("The words are ọkọ̀ and ọkọ́, I think. Ọkọ̀ mi.") == [:not_yoruba, :unmarked]
}

test "a message is read the same way in any encoding" (lines: List<List<Sample>>) {
  body = lines.map(line => line.map(word => word.written).join(" ")).join("\n")
  underdot = each("\u{323}", "\u{329}", "\u{327}", "\u{326}", "\u{328}", "\u{331}")
  retyped = unicode.nfd(body).replace("\u{323}", underdot)
  other = each(unicode.nfc(retyped), retyped)
  expect spellings_by_sentence(other) == spellings_by_sentence(body)
}

fn trusted_kinds(body: Str) -> List<Kind> {
  samples.trusted_sentences_of([body]).map(sentence => sentence.kind)
}

test "a trusted sentence is marked by one tone, even on a name or a foreign word" {
  sentence = each("Mo ti dé.", "Ó ti lọ.", "Ọkọ Bísí ti de.", "Mo lọ si café.")
  expect kinds(sentence) == [:unmarked]
  expect trusted_kinds(sentence) == [:marked]
}

test "a trusted sentence with no tone is unmarked, and teaches nothing" {
  toneless = each("Mo ra ata.", "Mo ra ẹja.", "Hi Sam.", "Mo ra à*gbà*do.")
  sentence = samples.trusted_sentences_of(["{each("", marked_opening)} {toneless}"]).last()
    else panic("no sentence")
  expect sentence.kind is :unmarked
  expect not sentence.words.any(word => sentence.attests(word.form))
}

test "trust doesn't make a sentence Yoruba, or bring back a quote" {
  expect trusted_kinds("See you soon. The word for car is ọkọ̀. 12.\n\n> Mo ti dé.")
    == [:not_yoruba, :not_yoruba, :not_yoruba]
}

test "trusting a sender changes only their own unmarked sentences that have a tone" (
  letters: List<(Bool, List<Sample>, List<Sample>)>,
) {
  all_mail = letters.map(((is_mama, first, second)) => {
    body = [first, second].map(line => line.map(word => word.written).join(" ")).join(". ")
    samples.news(if is_mama { "Màmá" } else { "Tunde" }, body)
  })

  before = samples.received(all_mail)
  after = samples.received(all_mail, trusted: ["mama"])
  expect after.map(sentence => sentence.text) == before.map(sentence => sentence.text)
  for at, sentence in after {
    has_tone = sentence.words.any(word => word.form.has_tone)
    if sentence.message.sender == "Màmá" and before[at].kind is :unmarked and has_tone {
      expect sentence.kind is :marked
    } else {
      expect sentence.kind == before[at].kind
    }
  }
}
