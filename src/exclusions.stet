// The staff and test accounts that are left out of the results.
import ./invalid_line { InvalidLine }
import ./outcomes { Outcome }

const padding = ascii_set(" \t")

// Reads a list with one id on each line. `lines` drops a byte order mark and Windows line endings.
pub fn parse(text: Str) -> Set<Text> {
  // An accepted list gives the id on each of its lines, and no other.
  claim if succeeds {
    every id: Text {
      result.has(id) == (id != "" and text.lines().any(line => line.trim_chars(padding) == id))
    }
  }

  // It's refused just when an id shows damage.
  claim fails == text.lines().any(line => is_damaged(line.trim_chars(padding)))

  var ids = Set<Text>()
  lines = text.lines()
  for index, line in lines {
    invariant every other: Text {
      ids.has(other)
        == (other != "" and lines[..index].any(each => each.trim_chars(padding) == other))
    }

    invariant not lines[..index].any(each => is_damaged(each.trim_chars(padding)))

    id = line.trim_chars(padding)
    for character in id.chars {
      if sign_of_damage(character) is some(sign) {
        fail InvalidLine { line: index + 1, reason: "the id contains {sign}" }
      }
    }

    if not id.is_empty() { ids.add(id) }
  }

  ids
}

spec fn is_damaged(id: Str) -> Bool {
  id.char_list().any(character => sign_of_damage(character) is not none)
}

// These come from a list that was saved in another form, or from a file that isn't a list. The id
// would match nobody, and so its account would stay in the results.
table sign_of_damage(character: Char) -> Str? {
  ','                                       => "a comma"
  '"'                                       => "a double quote"
  '\u{0}'..='\u{1f}' or '\u{7f}'..='\u{9f}' => "a control character"
  '\u{feff}'                                => "a byte order mark"
  '\u{a0}'                                  => "a no-break space"
  else                                      => none
}

// Removes the listed accounts. Returns the ids of those who saw both designs, since they mustn't be
// dropped quietly.
pub fn leave_out(edit outcomes: List<Outcome>, listed: Set<Text>) -> List<Text> {
  // Everyone else stays, in order and unchanged.
  claim outcomes == (old outcomes).filter(outcome => not listed.has(outcome.customer))

  // Nobody is named unless they're listed and saw both, and everyone like that is.
  claim every id: Text {
    result.has(id)
      == (listed.has(id)
        and any outcome in old outcomes { outcome.customer == id and outcome.saw_both() })
  }

  saw_both = outcomes
    .filter(outcome => listed.has(outcome.customer) and outcome.saw_both())
    .map(outcome => outcome.customer)
  outcomes.retain(outcome => not listed.has(outcome.customer))
  saw_both
}
