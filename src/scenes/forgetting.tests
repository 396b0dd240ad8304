// What goes from the report when the team has a clock forgotten, and what stays.
import server/scenarios { wait }
import ../fixtures { dial_relay, numbered, token }
import ../station { Station }
import ../triangle { Link }
import ./findings { cy, cy_saws, lines_at, link_lines, samples_at, started, steady, trio }
import ./site { Conditions, Site, read_page, with_site }
import ./wire { await_start, dial_in, names, play, send, with_relay, without_id }

with scenarios

fn cy_is_stopped(_round: Int, station: Int) -> Conditions {
  Conditions { is_stopped: station == cy }
}

// Returns a number from each clock's line, in the order of their names.
fn counts_of(label: Str, site: Site) -> List<Int> {
  lines = site.report().filter(line => line.starts_with("clock ")).sorted()
  lines.filter_map(
    line => line.words().filter_map(word => word.strip_prefix("{label}=")?.to_int()).first()
  )
}

fn s01_wanders_and_s04_steps(round: Int, station: Int) -> Conditions {
  if station == 1 and round % 2 == 1 { return Conditions { ahead: 10ms } }
  Conditions { ahead: if station == 4 and round >= 204 { 1s } else { 0s } }
}

// Returns the words of a page's heading that have its round and its report's id.
fn round_and_id(page: Str) -> (Text, Text) {
  ["report", round, _, _, id] =
    page.lines()[0].words().list()[..] else panic("no id in {page.lines()[0]}")
  (round, id)
}

test "a forget changes nothing unless it has a team token and one name, of a clock with a record" {
  with_relay(() => {
    for _ in 0..3 {
      dial_in(names[..3])
      ids = [await_start("ann", "bob"), await_start("bob", "cy"), await_start("cy", "ann")]
      for at, id in ids { play(id, names[at], names[(at + 1) % 3], 0) }
    }

    dial_in(names[..3])
    wait(10s)
    before = send("stranger", "report {token("tess")}")
    expect before.count(" samples=1 ") == 3
    for (owner, rest, reply) in [
      ("tess", " dee", "unknown\n"),
      ("tess", " a/b", "unknown\n"),
      ("tess", " tess", "unknown\n"),
      ("ann", " cy", "denied\n"),
      ("tess", "", ""),
      ("tess", " cy bob", ""),
    ] {
      expect send("stranger", "forget {token(owner)}{rest}") == reply
      expect send("stranger", "report {token("tess")}") == before
    }

    // This makes a new report, which says the same.
    expect send("stranger", "forget {token("tess")} di") == "forgot di\n"
    expect without_id(send("stranger", "report {token("tess")}")) == without_id(before)
  })
}

test "a forgotten clock leaves the report at once, and is judged afresh from the next round" {
  with_site(trio, "10", site => {
    site.play_into(205, cy_saws)
    expect site.report()[0] == "verdict wandering cy"
    expect lines_at(10, site)[0] == "verdict wandering cy"
    site.forget("cy")
    expect site.report()
      == ["verdict none"]
        + trio.map(name => "clock {name} unmeasured samples=0 present path=unmeasured impossible=0")
        + ["span 10 verdict none"]
        + trio.map(name => "span 10 clock {name} unmeasured samples=0 path=unmeasured")

    for (last, samples) in [(207, 0), (208, 1)] {
      site.play_through(last, cy_saws)
      expect counts_of("samples", site) == [samples; 3]
    }

    for (last, samples) in [(229, 0), (230, 1)] {
      site.play_through(last, cy_saws)
      expect samples_at(10, site) == [samples; 3]
    }

    site.play_through(389, cy_saws)
    expect lines_at(10, site)[0] == "verdict none"
    site.play_through(390, cy_saws)
    expect lines_at(10, site)[..2] == ["verdict wandering cy", "clock cy 1.41e-3 samples=17 path=0"]
  })
}

test "a forgotten clock's exchange finishes but doesn't count, and asking again forgets again" {
  with_site(trio, site => {
    site.play_through(49, steady)
    to_cy = site.starts.remove(
      site.starts.find_where(start => start.responder == cy) else panic("no probe to cy")
    )
    site.play_exchange(to_cy, _ => Conditions {}, () => site.forget("cy"))
    for (last, samples) in [(52, 0), (53, 1), (59, 7)] {
      site.play_through(last, steady)
      expect counts_of("samples", site) == [samples; 3]
    }

    site.play_into(60, steady)
    site.forget("cy")
    for (last, samples) in [(62, 0), (63, 1)] {
      site.play_through(last, steady)
      expect counts_of("samples", site) == [samples; 3]
    }
  })
}

test "forgetting a clock drops each span's reading that's under way" {
  with_site(trio, "2,5", site => {
    site.play_into(20, cy_saws)
    site.forget("cy")
    for (last, at_2, at_5) in [(25, 0, 0), (26, 1, 0), (34, 5, 0), (35, 5, 1)] {
      site.play_through(last, cy_saws)
      expect samples_at(2, site) == [at_2; 3] and samples_at(5, site) == [at_5; 3]
    }
  })
}

test "forgetting a clock that was stepped shows the wanderer, and costs others only what they shared" {
  with_site(numbered(6), site => {
    site.play_through(297, s01_wanders_and_s04_steps)
    expect site.report()[0] == "verdict none" and site.report()[1].starts_with("clock s04 ")
    expect counts_of("samples", site) == [222; 6]
    site.play_into(298, s01_wanders_and_s04_steps)
    site.forget("s04")
    lines = site.report()
    expect lines[0] == "verdict wandering s01" and lines[1].starts_with("clock s01 1.41e-2 ")
    expect lines[6].starts_with("clock s04 unmeasured ")
    expect counts_of("samples", site) == [138, 132, 132, 132, 0, 132]
    site.play_through(305, s01_wanders_and_s04_steps)
    expect counts_of("samples", site)[4] == 5
  })
}

test "a forgotten clock's impossible exchanges leave both ends' counts, and no others do" {
  with_site(trio, site => {
    site.play_through(11, cy_is_stopped)
    expect counts_of("impossible", site) == [10, 0, 10]
    site.play_into(12, cy_is_stopped)
    site.forget("bob")
    site.play_through(12, cy_is_stopped)
    expect counts_of("impossible", site) == [11, 0, 11]
    site.play_into(13, cy_is_stopped)
    site.forget(each("cy", "ann"))
    expect counts_of("impossible", site) == [0, 0, 0]
    site.play_through(13, cy_is_stopped)
    expect counts_of("impossible", site) == [0, 0, 0]
    site.play_through(16, cy_is_stopped)
    expect counts_of("impossible", site) == [3, 0, 3]
  })
}

test "forgetting a clock changes no link line, and no round's pairs" {
  (count, spans) = each((4, ""), (7, "3"))
  var runs = List<List<(List<Text>, List<(Station, Station)>)>>()
  for is_forgotten in [false, true] {
    with_site(numbered(count), spans, site => {
      site.bad_links = [Link { low: 0, high: 1 }]
      site.play_into(100, steady)
      if is_forgotten { site.forget("s00") }
      var seen = [(link_lines(site), started(site))].list()
      for round in 100..=130 {
        site.play_through(round, steady)
        seen.push((link_lines(site), started(site)))
      }

      runs.push(seen)
    })
  }

  expect runs[0].all(((links, _)) => links[0].starts_with("link s00 s01 "))
  expect runs[0] == runs[1]
}

test "the reports from before and after a clock is forgotten have one round, but different ids" {
  with_site(numbered(42), site => {
    site.play_into(6, steady)
    expect site.report()[1].starts_with("clock s00 ") and counts_of("samples", site) == [2; 42]
    (reader, other, new_port) = (dial_relay(), dial_relay(), dial_relay())
    (round, id) = round_and_id(read_page(reader, 1))
    site.forget("s00")
    later = round_and_id(read_page(other, 1))
    expect later.0 == round and later.1 != id
    expect round_and_id(read_page(reader, 2)) == (round, id)
    expect round_and_id(read_page(new_port, 2)) == later
  })
}
