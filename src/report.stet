// Writes any standings, the ranking, and then each team's stones. This is the only module
// that rounds a result.
import big { Integer }
import unicode
import ./lengths { Distance, distance_decimals, number_text }
import ./outcome { Outcome }
import ./overall { Seed }
import ./placing { Contender, Gap, PoolTable }
import ./ranking { Ranked }
import ./rules { Measurement }
import ./scorecard { Mean, Scorecard, Stone }

pub type Decimals = Int where 0 <= it <= 10

pub fn render(outcome: Outcome, decimals: Decimals) -> Text {
  var text = ""
  if outcome.standings is some(standings) {
    for pool in standings.pools { text.add("{pool_table(pool, decimals)}\n") }
    if standings.seeds is some(seeds) { text.add("{overall_table(seeds, decimals)}\n") }
  }

  text.add(ranking_table(outcome.ranked, decimals))
  for line in outcome.ranked {
    text.add("\n{heading(line.team.name)}")
    text.add(stones_table(line.team.card, decimals))
  }

  text
}

// As a table's cell, a name is made safe to print in the same way as in the ranking.
fn heading(title: Str) -> Text { unicode.format_table([[title]], [:left]) }

fn pool_table(pool: PoolTable, decimals: Decimals) -> Text {
  var rows: List<List<Text>> = [["Place", "Team", "Won", "Lost", "Mean"]]
  for at, line in pool.lines {
    team = line.team
    rows.push([
      "{line.place}",
      team.name,
      "{team.tally.won()}",
      "{team.tally.lost}",
      mean_text(team.mean, decimals),
      if pool.lines.get(at - 1) is some(above) {
        gap_text(line.gap_from(above), above.team)
      } else {
        ""
      },
    ])
  }

  heading(if pool.name is some(name) { "Pool {name}" } else { "Standings" })
    + unicode.format_table(rows, [:right, :left, :right, :right, :right])
}

fn overall_table(seeds: [Seed], decimals: Decimals) -> Text {
  var rows: List<List<Text>> = [["Place", "Team", "Pool", "In pool", "Mean"]]
  for at, seed in seeds {
    team = seed.line.team
    rows.push([
      "{seed.place}",
      team.name,
      team.pool_name else panic("only a pool column can make two pools"),
      "{seed.line.place}",
      mean_text(team.mean, decimals),
      if seeds.get(at - 1) is some(above) {
        gap_text(seed.gap_from(above), above.line.team)
      } else {
        ""
      },
    ])
  }

  heading("Overall") + unicode.format_table(rows, [:right, :left, :left, :right, :right])
}

fn gap_text(gap: Gap, above: Contender) -> Text {
  match gap {
    :results => ""
    :head_to_head => "behind {above.name} on head-to-head"
    :mean => "behind {above.name} on mean"
    :best_stone => "behind {above.name} on best stone"
    :tie => "tied with {above.name}"
  }
}

fn ranking_table(ranked: [Ranked], decimals: Decimals) -> Text {
  var rows: List<List<Text>> = [["Rank", "Team", "Mean", "Counted"]]
  for at, line in ranked {
    card = line.team.card
    rows.push([
      "{line.rank}",
      line.team.name,
      mean_text(line.team.mean, decimals),
      "{card.counted.size} of {card.counted.size + card.dropped.size}",
      remark(ranked, at, decimals),
    ])
  }

  unicode.format_table(rows, [:right, :left, :right, :right])
}

// Explains a rank that the printed means don't.
fn remark(ranked: [Ranked], at: Size, decimals: Decimals) -> Text {
  this = ranked[at]
  is_tied = [at - 1, at + 1].any(beside => ranked.get(beside)?.rank == this.rank)
  if ranked.get(at - 1) is some(above)
      and above.rank < this.rank
      and mean_text(above.team.mean, decimals) == mean_text(this.team.mean, decimals) {
    behind = "behind {above.team.name} before rounding"
    return if is_tied { "tied, {behind}" } else { behind }
  }

  if is_tied { "tied" } else { "" }
}

// Lists the stones in the input's order, to be checked against the official's sheets.
fn stones_table(card: Scorecard, decimals: Decimals) -> Text {
  rows = card.counted.map(stone => (stone.file, stone.line, stone_row(stone, "counted", decimals)))
    + card.dropped.map(stone => (stone.file, stone.line, stone_row(stone, "DROPPED", decimals)))
  in_order = rows.sorted_by(((file, line, _)) => (file, line)).map(((_, _, row)) => row)
  unicode.format_table(in_order, [:left, :right])
}

fn stone_row(stone: Stone, status: Str, decimals: Decimals) -> List<Text> {
  ["  {stone.label}", distance_text(stone.distance, decimals), status, describe(stone.measurement)]
}

fn describe(measurement: Measurement) -> Text {
  match measurement {
    :to_edge(edge) => "edge {number_text(edge)}"
    :triangulated(readings) =>
      "triangulated from {number_text(readings.a)} and {number_text(readings.b)}"
    :miss => "miss"
  }
}

fn distance_text(distance: Distance, decimals: Decimals) -> Text {
  mean_text(Mean { total: Integer.from_i128(distance.units), count: 1 }, decimals)
}

// Rounds once, with halves going up, and counts in the last decimal that's printed.
fn round_mean(mean: Mean, decimals: Decimals) -> Int {
  spec step = mean.count * Int(10).power(30 - decimals)
  claim -step < 2 * (result * step - mean.total.value()) <= step

  divisor = Integer.from_int(10).pow(distance_decimals - decimals).mul_int(mean.count)
  rounded = mean.total.div_rounded(divisor, :half_up) else never
  rounded.to_int() else panic("a mean is no larger than a Distance")
}

fn mean_text(mean: Mean, decimals: Decimals) -> Text {
  rounded = round_mean(mean, decimals)
  if decimals == 0 { return "{rounded}" }

  one = Int(10).pow(decimals)
  "{rounded / one}.{(rounded % one).zero_pad(decimals)}"
}
