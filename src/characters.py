"""The Python side of characters.stet."""
import itertools
import unicodedata

from stet import Character, Kind, Lookalike

# unicodedata knows each letter's script but not its shape. So these pairs, each a Latin letter and
# then a Cyrillic one, only supply the suggestion. A Latin letter that isn't here is still spotted.
RESEMBLES = dict(
    "AА aа BВ CС cс EЕ eе HН hһ IІ iі KК kк MМ OО oо PР pр TТ XХ xх YҮ yу "
    "ƏӘ əә ǝә ƟӨ ɵө FҒ".split()
)


def normalize(text: str) -> str:
    return unicodedata.normalize("NFC", text)


def kind_of(character: str) -> Kind:
    category = unicodedata.category(character)[0]
    if category == "M":
        return Kind.mark
    if category in "CZ":
        return Kind.invisible
    if category == "L":
        words = unicodedata.name(character, "").split()
        if "CYRILLIC" in words:
            return Kind.cyrillic
        if "LATIN" in words:
            return Kind.latin
        if unicodedata.category(character) in ("Lu", "Ll", "Lt"):
            return Kind.other_script
    return Kind.other


def look_up(character: str) -> Character:
    return Character(kind_of(character), unicodedata.name(character, None))


def is_in_word(character: str) -> bool:
    """Accents and format characters, such as a soft hyphen, don't end a word."""
    return unicodedata.category(character).startswith(("L", "M", "Cf"))


def resembles(latin: str) -> str | None:
    """Keeps the letter's accents, so that the Latin ë gives the Cyrillic ё."""
    base, *accents = unicodedata.normalize("NFKD", latin)
    if base not in RESEMBLES:
        return None
    cyrillic = normalize(RESEMBLES[base] + "".join(accents))
    return cyrillic if len(cyrillic) == 1 else None


def lookalikes(text: str) -> list[Lookalike]:
    found = []
    for in_word, characters in itertools.groupby(text, is_in_word):
        kinds = {character: kind_of(character) for character in characters}
        if in_word and Kind.cyrillic in kinds.values():
            found += [character for character, kind in kinds.items() if kind == Kind.latin]
    return [Lookalike(typed, resembles(typed)) for typed in dict.fromkeys(found)]
