// Names that are typed in more than one way.
import server/scenarios { CommandResult, run_command, write_file }
import ./setup { header, one_problem, rules_with, with_files }

test "apostrophes, full-width letters and unseen characters don't split a team" with scenarios {
  stdout = """
    Rank  Team        Mean  Counted
       1  SC Oslo    34.20   3 of 3
       2  St John's  39.20   3 of 3

    SC Oslo
      1  34.20  counted  edge 20
      2  34.20  counted  edge 20
      3  34.20  counted  edge 20

    St John's
      1  19.20  counted  edge 5
      2  74.20  counted  edge 60
      3  24.20  counted  edge 10

    """

  first = "{header}St John's,1,5,,\nSC Oslo,1,20,,\n"
  second = "{header}St John’s,2,60,,\nＳＣ Oslo,2,20,,\n"
    + "ST JOHN‘S\u{1},3,10,,\nSC Oslo\u{2800}\u{fffc},3,20,,\n"
  with_files(rules_with("drop 0 of 1+"), draws: [first, second], () => {
    expect run_command("rules draw1 draw2") == CommandResult { stdout }
  })
}

test "a stone isn't counted twice for having another apostrophe" with scenarios {
  first = "{header}Ireland,G1 O'Neil,5,,\n"
  second = "{header}Ireland,G2 Kelly,9,,\nIreland,G1 O’Neil,5,,\n"
  with_files(draws: [first, second], () => {
    expect run_command("rules draw1 draw2")
      == one_problem("draw2:3: Ireland, G1 O’Neil: this stone is already on line 2 of draw1")
  })
}

// What may become of one ASCII character of a name.
type Slip = kept | capital | wide | opening_quote | closing_quote | unseen(Unseen)

table Unseen | text: Str {
  null       | "\u{0}"
  separator  | "\u{1f}"
  delete     | "\u{7f}"
  object     | "\u{fffc}"
  braille    | "\u{2800}"
  joiner     | "\u{200d}"
}

fn retyped(name: Str, slips: [Slip]) -> Text {
  var typed = ""
  for at, c in name.char_list() {
    typed.add(match slips.get(at) else :kept {
      :capital => "{c}".upper_ascii()
      :wide if c != ' ' => "{Char.of(u32(Int(c) + 0xfee0)) else panic("it's ASCII")}"
      :opening_quote if c == '\'' => "‘"
      :closing_quote if c == '\'' => "’"
      :unseen(mark) => "{mark.text}{c}"
      else => "{c}"
    })
  }

  typed
}

test "no stone or game is lost or counted twice, however a name is typed" (slips: List<Slip>)
    with scenarios {
  name = "O'Neil's #2"
  again = retyped(name, slips)
  with_files(() => {
    // It's the name of a team, of its pool, and of its first stone and its first game.
    stones = "{header}{name},{name},5,,\nB,1,20,,\n"
    games = "game,winner,loser,pool\n{name},{name},B,{name}\n"
    write_file("stones", "{stones}{name},2,60,,\n")
    write_file("games", "{games}2,B,{name},{name}\n")
    plain = run_command("rules stones --games games")
    write_file("stones", "{stones}{again},2,60,,\n")
    write_file("games", "{games}2,B,{again},{again}\n")
    expect plain.exit_code == 0 and run_command("rules stones --games games") == plain

    write_file("games", "{games}{again},B,{again},{again}\n")
    expect run_command("rules stones --games games").stderr.starts_with("games:3: B already has")
    write_file("stones", "{stones}{again},{again},60,,\n")
    expect run_command("rules stones").stderr.contains("this stone is already on line 2")
  })
}
