// Checks how a Latin letter is written among capitals, as Sh is SH. Either its row gives that form,
// or it follows from the alphabet's other pairs.
import unicode
import ./alphabet { Letter }
import ./characters { UnicodeData }

// `form` is the one that the alphabet has for the letter, whichever way it came.
pub fn mistake(letter: Letter, form: Str, letters: [Letter]) -> Text? {
  claim if result is none { adds_no_small_letter(form, letter.capital) }

  if letter.all_caps is none {
    mistake_in_derived(form, letter, letters)
  } else {
    mistake_in_given(form, letter, letters)
  }
}

// A third word could be a remark or a variant, so it may only add Latin capitals and accents.
fn mistake_in_given(form: Str, letter: Letter, letters: [Letter]) -> Text? {
  added = added_to(letter.capital, form)
  is_valid = added.all(character => is_latin_or_accent(character))
    and not added.any(character => is_small_in_unicode(character))
    and not added.any(character => is_small_in_pairs(character, letters))
  if is_valid { none } else { "{form} isn't an all-caps form of {letter.capital}" }
}

// The pairs only add other letters' capitals, so they aren't asked whether those are small.
fn mistake_in_derived(form: Str, letter: Letter, letters: [Letter]) -> Text? {
  if added_to(letter.capital, form).any(character => is_small_in_unicode(character)) {
    return "{letter.capital} needs its all-caps form, since the pairs give {form}"
  }

  if first_unpaired(letter, letters) is some(unpaired) {
    return "{letter.capital} needs its all-caps form, since no pair gives the capital of {unpaired}"
  }

  none
}

fn added_to(capital: Str, form: Str) -> List<Char> {
  form.char_list().filter(character => not capital.contains("{character}"))
}

fn is_latin_or_accent(character: Char) -> Bool {
  UnicodeData.look_up(character).kind is :latin | :mark
}

// A titlecase character, such as ǅ, is a capital and a small letter in one.
fn is_small_in_unicode(character: Char) -> Bool {
  unicode.is_lower(character) or unicode.category(character) is :titlecase_letter
}

// Some small letter has it, and that letter's capital doesn't. Unicode may give it no case.
fn is_small_in_pairs(character: Char, letters: [Letter]) -> Bool {
  alone = "{character}"
  letters.any(letter => letter.small.contains(alone) and not letter.capital.contains(alone))
}

// Finds a Latin character that the capital leaves as it is, like the h of Sh, and that has no row
// to say what it is among capitals.
fn first_unpaired(letter: Letter, letters: [Letter]) -> Char? {
  if not letter.has_capital() { return none }
  letter.capital.char_list().first_where(character => {
    letter.small.contains("{character}")
      and UnicodeData.look_up(character).kind is :latin
      and not letters.any(other => other.small == "{character}")
  })
}

// Whether it's given or follows from the pairs, an all-caps form has no small letter that its
// capital lacks.
pub spec fn adds_no_small_letter(form: Str, capital: Str) -> Bool {
  every character in form.char_list() {
    if unicode.is_lower(character) { capital.contains("{character}") }
  }
}
