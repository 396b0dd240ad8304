// What a report has, and how its pages are read.
import server/scenarios { kill, start, udp_connect_to, wait }
import ../fixtures { long_names, settings_for, token }
import ./wire { await_start, dial_in, names, play, send, with_relay }

with scenarios

type Reader = ann | bob | cy
type ReadingStep = first_page(Reader) | later_page(Reader) | end_of_round

type PageNumber = Int where 1 <= it <= 2
type Mishap = nothing | new_port | forget | end_of_round | restart

fn round_of_page(reader: Reader, number: Int) -> Text {
  ["report", round, ..] =
    send(reader.name, "report {token("tess")} {number}").words().list()[..] else panic("no report")
  round
}

test "exchanges become a ranking, and a loop that's out by more than the tolerance is reported" {
  with_relay(() => {
    // The loop is out by the tolerance, by the least that could be more, or by a nanosecond more.
    (miss, way_back) = each((500_000, 0), (500_001, 1), (500_001, 0))
    for bob_ahead in [0, 0, 20_000] {
      dial_in(names[..3])
      ids = [await_start("ann", "bob"), await_start("bob", "cy"), await_start("cy", "ann")]
      play(ids[0], "ann", "bob", bob_ahead)
      play(ids[1], "bob", "cy", -bob_ahead)
      play(ids[2], "cy", "ann", miss, way_back)
    }

    wait(10s)
    lines = send("stranger", "report {token("tess")}").lines().map(line => Text(line))

    // Bob's rate changed by 20 us in 10 s, and the deviation is that over the square root of 2.
    expect lines[2..5] == [
      "clock bob 1.41e-6 samples=1 present path=0 impossible=0",
      "clock ann 0 samples=1 present path=0 impossible=0",
      "clock cy 0 samples=1 present path=0 impossible=0",
    ]
    miss_ps = 1000 * miss - 500 * way_back
    links =
      ["ann bob", "ann cy", "bob cy"].map(ends => "link {ends} failed=1 passed=0 miss_ps={miss_ps}")
    expect lines[6..] == links[..if miss > 500_000 { 3 } else { 0 }]
  })
}

test "a round in which nothing closes still counts, and breaks a run of three" {
  with_relay(() => {
    for is_answered in [true, true, false, true] {
      dial_in(names[..3])
      ids = [await_start("ann", "bob"), await_start("bob", "cy"), await_start("cy", "ann")]
      if not is_answered { continue }
      for at, id in ids { play(id, names[at], names[(at + 1) % 3], 0) }
    }

    wait(10s)
    report = send("stranger", "report {token("tess")}")
    expect report.starts_with("report round=5 ") and report.count("unmeasured samples=0") == 4
  })
}

test "page 1 is up to date, and a reader's later pages match it whatever others ask" (
  steps: [ReadingStep],
) {
  with_relay(() => {
    var rounds_ended = 0, begun = Map<Reader, Text>()

    // Each request takes about 100 ms, and together they mustn't add up to another round.
    for step in steps.first_items(30) {
      match step {
        :first_page(reader) => {
          begun[reader] = "round={rounds_ended}"
          expect round_of_page(reader, 1) == "round={rounds_ended}"
        }
        :later_page(reader) => if begun.get(reader) is some(round) {
          expect round_of_page(reader, 2) == round
        }
        :end_of_round => {
          wait(10s)
          rounds_ended += 1
        }
      }
    }
  })
}

test "page 0 has just the heading, and a request for a negative page gets no reply" {
  with_relay(settings_for(names[..3], ["--interval", "1h", "--spans", "010"]), () => {
    first = send("stranger", "report {token("tess")}")
    id = first.lines()[0].cut_text(" id=").1 else panic("no id")
    expect send("stranger", "report {token("tess")} 0") == "report round=0 page=0 pages=1 id={id}\n"
    expect send("stranger", "report {token("tess")} -1") == ""
  })
}

test "pages whose headings differ only in their numbers are always of one report" (
  steps: [(Mishap, Reader, PageNumber)],
) {
  // These make two pages. Each step has one more station dial in on each, so the pages of one
  // report always have the same number present, and those of two seldom do.
  roster = long_names(20)
  with_relay(settings_for(roster, ["--interval=10s"]), () => {
    for client in roster { udp_connect_to(client, 8090) }
    var present_in = Map<Text, Int>()
    for at, (mishap, reader, number) in steps.first_items(8) {
      var from = Text(reader.name)
      match mishap {
        :nothing => {}
        :new_port => {
          from = "port-{at}"
          udp_connect_to(from, 8090)
        }
        :forget => _ = send("di", "forget {token("tess")} {roster[at]}")
        :end_of_round => wait(10s)
        :restart => {
          kill()
          start([])
        }
      }

      dial_in([roster[at], roster[19 - at]])
      page = send(from, "report {token("tess")} {number}")
      heading = page.lines()[0].replace(" page={number} ", " ")
      expect heading.contains(" pages=2")
      expect present_in.get_or_insert(heading, page.count(" present ")) == page.count(" present ")
    }
  })
}

test "a report's id has 1 to 20 letters or digits, and isn't used again after a restart" {
  with_relay(() => {
    ids = List.filled_by(2, _ => {
      heading = Text(send("stranger", "report {token("tess")}").lines()[0])
      kill()
      start([])
      Text(
        heading.strip_prefix("report round=0 page=1 pages=1 id=") else panic("no id in {heading}")
      )
    })

    expect ids[0] != ids[1]
    expect ids.all(id => 1 <= id.size <= 20 and id.bytes.all(b => b.is_letter() or b.is_digit()))
  })
}
