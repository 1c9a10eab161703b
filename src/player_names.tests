import test_tabs { browser_only, css }
import unicode
import server/scenarios { becomes_true }
import ../share/setup { Setup }
import ./games
import ./helpers/people { called, joined }
import ./helpers/requests { beginning, begun, code_of, gathered, write_all }
import ./helpers/samples { friday }
import ./lobby
import ./main { play }
import ./moves

with scenarios

// A phone's keyboard puts a space after a name that it completes.
test "names that only look the same are told apart too" with test_tabs {
  play(() => {
    people = called(["ann", "sam", "sam ", "You ", "sam (2)"])
    tab = people[0].open_tab("/games/{begun(people)}")
    expect tab.texts(css(".standings .name"))
      == ["You", "sam (2)", "sam (3)", "You (4)", "sam (2) (5)"]
  })
}

test "a host can tell which of two namesakes they're removing" with test_tabs {
  play(() => {
    people = called(["ann", "sam", "sam"])
    tab = people[0].open_tab("/games/{gathered(people)}")
    expect tab.texts(css(".seats .name")) == ["ann", "sam (2)", "sam (3)"]
    tab.click("Remove sam (3)")
    tab.click("Remove them")
    expect people[1].send(Server.games.mine()).size == 1
    expect people[2].send(Server.games.mine()).is_empty()
  })
}

test "the numbers follow the seats as players leave, and go once nobody is mistakable"
    with test_tabs {
  play(() => {
    people = called(["Ann", "Sam", "Cy", "Sam"])
    id = gathered(people)
    tab = people[0].open_tab("/games/{id}")
    expect tab.texts(css(".seats .name")) == ["Ann", "Sam (2)", "Cy", "Sam (4)"]
    people[2].send(Server.lobby.leave(id))
    expect becomes_true(5s, () => tab.texts(css(".seats .name")) == ["Ann", "Sam (2)", "Sam (3)"])
    expect tab.texts(css(".seats .avatar")) == ["A", "S2", "S3"]
    people[1].send(Server.lobby.leave(id))
    expect becomes_true(5s, () => tab.texts(css(".seats .name")) == ["Ann", "Sam"])
    expect tab.texts(css(".seats .avatar")) == ["A", "S"]
  })
}

test "a name that ends in brackets is numbered only if a seat has that number" with test_tabs {
  play(() => {
    people = called(["Ann", "Bo (7)", "Cy (6)", "Di(1)"])
    id = begun(people)
    write_all(people, id, [32, 27, 17, 13])
    tab = people[0].open_tab("/games/{id}")
    for names in [".claim .caption", ".standings .name"] {
      expect tab.texts(css(names)) == ["You", "Bo (7)", "Cy (6) (3)", "Di(1) (4)"]
    }
  })
}

test "a numbered name's avatar shows the number, on every screen" with test_tabs {
  play(() => {
    people = called(["Ann Lee", "Sam Lee", "Sam Lee", "You", "Bo (2)"])
    id = gathered(people)
    tab = people[0].open_tab(each("/games/{id}", "/join/{code_of(people[0], id)}"))
    expect tab.texts(css("main .avatar")) == ["AL", "S2", "S3", "Y4", "B5"]

    people[0].send(beginning(people[0], id))
    tab.visit("/games/{id}")
    expect tab.texts(css(".standings .avatar")) == ["AL", "S2", "S3", "Y4", "B5"]
  })
}

// U+2800 is the blank Braille pattern, and U+200A is a hair space.
test "a blank character doesn't let a name pass for another, for You, or for nothing"
    with test_tabs {
  play(() => {
    (guests, numbered): (List<Text>, List<Int>) = each(
      (["Sam", "Sam\u{2800}", "You\u{2800}", "\u{2800}", "Sam\u{fffc}"], [2, 3, 4, 5, 6]),
      (["Ann\u{1}", "Y\u{200a}ou", "Bo (2)\u{2800}", "Cy"], [1, 2, 3, 4]),
    )

    people = called([Text("Ann")] + guests)
    tab = people[0].open_tab("/games/{gathered(people)}")
    expect seat_numbers(tab.texts(css(".seats .name"))) == numbered
    tab.click("Begin the game")
    expect seat_numbers(tab.texts(css(".standings .name"))) == numbered.filter(it => it != 1)
  })
}

// The numbers of the seats whose names end in them.
fn seat_numbers(shown: [Text]) -> List<Int> {
  List.filled_by(shown.size, seat => seat + 1).filter(it => shown[it - 1].ends_with("({it})"))
}

test "names are numbered if their first four letters are the same" with test_tabs {
  play(() => {
    (guests, expected): (List<Text>, Text) = each(
      (
        ["David", "David", "Christopher", "Christine"],
        "You, David (2), David (3), Christopher (4), Christine (5)",
      ),
      (
        ["Maria Garcia Lopez", "Maria Garcia Lopez", "Mark", "Sam", "Samantha"],
        "You, Maria Garcia Lopez (2), Maria Garcia Lopez (3), Mark, Sam, Samantha",
      ),
    )

    people = called([Text("Ann")] + guests)
    tab = people[0].open_tab("/games/{begun(people)}")
    expect tab.texts(css(".standings .name")).join(", ") == expected
  })
}

table Look   | text: Str {
  sam        | "sam"
  sam_lee    | "sam lee"
  zoe        | "zoë"
  you        | "You"
  first_sam  | "sam (1)"
  second_sam | "sam (2)"
  nothing    | "\u{3164}"
}

type Disguise = as_it_is | padded | other_spaces | hidden_letter | soft_hyphen | loose_accent

fn disguised(look: Look, disguise: Disguise) -> Text {
  match disguise {
    :as_it_is => look.text
    :padded => "\u{a0}{look.text} "
    :other_spaces => look.text.replace(" ", " \n\u{a0}")
    :hidden_letter => "\u{200b}{look.text}\u{fe0f}"
    :soft_hyphen => "{look.text}\u{ad}"
    :loose_accent => look.text.replace("ë", "e\u{308}")
  }
}

// What a reader makes of a name, with each of those disguises undone.
fn as_seen(shown: Str) -> Text {
  var seen = shown.replace("e\u{308}", "ë").replace("\u{a0}", " ")
  for hidden in ["\u{3164}", "\u{200b}", "\u{fe0f}", "\u{ad}"] { seen = seen.replace(hidden, "") }
  seen.words().list().join(" ")
}

type Company = List<(Look, Disguise)> where 2 <= it.size <= 6

fn expect_told_apart(shown: [Text], company: Company) {
  seen = shown.map(name => as_seen(name))
  expect Set.of(seen).size == company.size and not seen.has("You") and not seen.has("")
  for seat, (look, _) in company {
    plain = as_seen(look.text)
    is_unmistakable = look is :sam | :sam_lee | :zoe and company.count(it => it.0 == look) == 1
    expect seen[seat] == if is_unmistakable { plain } else { as_seen("{plain} ({seat + 1})") }
  }
}

test "wherever a game's players are named, no two look alike, and none looks like You" (
  company: Company,
) {
  set_time_limit(2m)
  play(() => {
    people = called(company.map(((look, disguise)) => disguised(look, disguise)))
    (id, host) = (gathered(people), copy people[0])
    shown = host.send(Server.games.one(id)).players.map(player => player.name)
    expect_told_apart(shown, company)
    expect joined("guest").send(Server.lobby.invitation(code_of(host, id))).names == shown

    host.send(beginning(host, id))
    expect host.send(Server.games.mine())[0].players.map(player => player.name) == shown
    for guest in people[1..] { guest.send(Server.moves.resign(id)) }
    expect host.send(Server.games.finished())[0].rivals == shown[1..]
  })
}

// What names are made of here, and the letters and digits that a reader finds in each.
table Part      | text: Str      | letters: Str {
  y             | "Y"            | "y"
  ou            | "ou"           | "ou"
  wide_ou       | "ＯＵ"         | "ou"
  double_s      | "SS"           | "ss"
  sharp_s       | "ß"            | "ss"
  capital_i     | "I"            | "i"
  dotless_i     | "ı"            | "i"
  e             | "e"            | "e"
  accented_e    | "Ë"            | "ë"
  loose_accent  | "e\u{308}"     | "ë"
  hangul        | "김"           | "김"
  two           | "2"            | "2"
  number        | "(2)"          | "2"
  spaced_number | "( 2\u{2800})" | "2"
  number_sign   | "⑵"            | "2"
  space         | " "            | ""
  hair_space    | "\u{200a}"     | ""
  braille_blank | "\u{2800}"     | ""
  hangul_blank  | "\u{3164}"     | ""
  control       | "\u{1}"        | ""
  dot           | "."            | ""
  emoji         | "🎲"           | ""
}

type Parts = List<Part> where it.size <= 5
type Guests = List<Parts> where it.size <= 3

fn letters_in(parts: [Part]) -> List<Char> { parts.flat_map(part => part.letters.chars.list()) }

fn beginning_of(parts: [Part]) -> List<Char> {
  var letters = letters_in(parts)
  letters.truncate(4)
  letters
}

// Each name has a twin that begins with the same parts, since names drawn blindly seldom do.
test "a name is numbered just when its letters and digits could be mistaken" (
  guests: Guests,
  endings: (Parts, Parts),
) {
  company = guests.flat_map(parts => [parts + endings.0, parts + endings.1])
  names = company.map(parts => parts.map(part => Text(part.text)).join(""))
  for seat, shown in told_apart(names) {
    parts = company[seat]
    last = parts.last_where(part => not part.letters.is_empty())
    is_numbered = company.count(other => beginning_of(other) == beginning_of(parts)) > 1
      or letters_in(parts) == ['y', 'o', 'u']
      or last is none | some(:number | :spaced_number | :number_sign)
    expect shown == if is_numbered { "{names[seat]} ({seat + 1})" } else { names[seat] }
  }
}

// The planes that this leaves out have only ideographs and characters for private use.
test "no character but a letter or a digit sets a name apart" {
  set_time_limit(5m)
  for code in List.filled_by(0x20000, it => it) + List.filled_by(0x1000, it => 0xe0000 + it) {
    added = Char.of(code) else continue
    plain = unicode.upper(unicode.nfkc("{added}"))
    is_read = plain.chars.any(it => unicode.is_letter(it) or unicode.is_digit(it))
    if is_read and not unicode.is_default_ignorable(added) { continue }

    // An accent would make another letter of some, but none goes with a q.
    shown = told_apart(["Jaq", "{added}Jaq{added}", "{added}You", "{added}", "Bo {added}(2)"])
    expect seat_numbers(shown) == [1, 2, 3, 4, 5]
    has_bracket = plain.has('(') or plain.has(')')
    if not has_bracket { expect seat_numbers(told_apart(["Bo (2){added}"])) == [1] }
  }
}

// U+202E has a browser draw the rest of the paragraph from right to left.
test "a name can't turn round the pair that follows it" with test_tabs {
  browser_only()
  play(() => {
    people = called(["\u{202e}nna", "bo"])
    id = begun(people)
    write_all(people, id, [32])
    tab = people[1].open_tab("/games/{id}")
    expect tab.bounding_box(css(".history .turn b")).x
      < tab.bounding_box(css(".history .turn .badge")).x
  })
}

test "a game's name can't turn round the number of its round" with test_tabs {
  play(() => {
    people = called(["ann", "bo"])
    tab = people[1].open_tab("/games/{begun(people, Setup { ..friday, title: "\u{202e}Friday" })}")
    expect tab.texts(css(".eyebrow")) == ["Friday · Round 1 of 3"]
  })
}

// A `control` sets the direction of what follows it. The letters do that only for digits and signs.
type Sway = neutral | left_to_right | right_to_left | control

table Piece      | text: Str      | sway: Sway {
  latin          | "a"            | :left_to_right
  han            | "李"           | :left_to_right
  hebrew         | "\u{5d3}"      | :right_to_left
  arabic         | "\u{639}"      | :right_to_left
  arabic_form    | "\u{fefb}"     | :right_to_left
  adlam          | "\u{1e900}"    | :right_to_left
  rtl_mark       | "\u{200f}"     | :right_to_left
  arabic_mark    | "\u{61c}"      | :right_to_left
  ltr_mark       | "\u{200e}"     | :left_to_right
  digit          | "7"            | :neutral
  emoji          | "👩\u{200d}🚀" | :neutral
  ltr_embedding  | "\u{202a}"     | :control
  rtl_embedding  | "\u{202b}"     | :control
  end_embedding  | "\u{202c}"     | :control
  ltr_override   | "\u{202d}"     | :control
  rtl_override   | "\u{202e}"     | :control
  ltr_isolate    | "\u{2066}"     | :control
  rtl_isolate    | "\u{2067}"     | :control
  either_isolate | "\u{2068}"     | :control
  end_isolate    | "\u{2069}"     | :control
}

type Spelling = List<Piece> where 1 <= it.size <= 8

fn sway_of(character: Char) -> Sway {
  Piece.all.first_where(piece => piece.text == "{character}")?.sway else :neutral
}

test "a name keeps its letters, and what follows it goes from left to right" (spelling: Spelling) {
  set_time_limit(2m)
  play(() => {
    people = called([spelling.map(piece => Text(piece.text)).join("")])
    shown = people[0].send(Server.games.one(gathered(people))).players[0].name
    letters = spelling.filter(piece => piece.sway is not :control).map(piece => Text(piece.text))
    expect shown.starts_with(letters.join(""))

    var last = Sway.left_to_right
    for character in shown.chars {
      expect sway_of(character) is not :control
      if sway_of(character) is not :neutral { last = sway_of(character) }
    }

    expect last is :left_to_right
  })
}
