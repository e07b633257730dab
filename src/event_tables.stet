// The tables that `events` prints.
import ./beaches { Beach }
import ./events { Event }
import ./grid { Layout, timestamp_of }
import ./passages { Account, Least, Passage }
import ./tables { aligned, beach_label, direction_of, indented, row }

spec fn shows_passage(shown: [Text], label: [u8], passage: Passage) -> Bool {
  shown.size == 6
    and shown[0] == label
    and shown[4] == decimal_with_commas(passage.at_peak)
    and shown[5] == decimal_with_commas(passage.total)
}

spec fn shows_account(shown: [Text], label: [u8], account: Account) -> Bool {
  shown.size == 5
    and shown[0] == label
    and shown[1] == decimal_with_commas(account.event_count)
    and shown[2] == decimal_with_commas(account.shown)
    and shown[3] == decimal_with_commas(account.left_out)
    and shown[4] == decimal_with_commas(account.shown + account.left_out)
}

// Returns none if the event never has `least` offshore.
pub fn event_table(
  number: Int,
  event: Event,
  layout: Layout,
  listed: [Beach],
  least: Least,
) -> Text? {
  aligned(try event_rows(number, event, layout, listed, least))
}

fn event_rows(
  number: Int,
  event: Event,
  layout: Layout,
  listed: [Beach],
  least: Least,
) -> List<List<Text>>? {
  claim (result is not none) == passages.reaches_least(event, :offshore, least)
  claim if result is some(shown) {
    beaches = passages.beaches_reached(event, listed.size, least)
    shown.size == 2 + beaches.size
      and passages.passage(event, :offshore, least) is some(offshore)
      and shows_passage(shown[1], "Offshore", offshore)
      and every rank, reached in beaches {
        shows_passage(shown[2 + rank], indented(listed[reached.beach].name), reached.passage)
      }
  }

  offshore = try passages.passage(event, :offshore, least)
  peak = passages.peak_sighting(event, :offshore).swells[0].peak
  heading = "Event {number}: {direction_of(layout, peak)}, {layout.period_of(peak)} s"
  var rows: List<List<Text>> = [
    row(heading, ["First", "Peak", "Last", "At peak", "Total"]),
    passage_row("Offshore", offshore),
  ]

  for reached in passages.beaches_reached(event, listed.size, least) {
    rows.push(passage_row(beach_label(listed[reached.beach].name), reached.passage))
  }

  rows
}

fn passage_row(label: Str, passage: Passage) -> List<Text> {
  row(label, [
    "{timestamp_of(passage.first)}",
    "{timestamp_of(passage.peak)}",
    "{timestamp_of(passage.last)}",
    passage.at_peak.with_commas(),
    passage.total.with_commas(),
  ])
}

pub fn closing_table(all_events: [Event], listed: [Beach], least: Least) -> Text {
  aligned(closing_rows(all_events, listed, least))
}

fn closing_rows(all_events: [Event], listed: [Beach], least: Least) -> List<List<Text>> {
  claim result.size == 2 + listed.size
  claim shows_account(result[1], "Offshore", passages.account(all_events, :offshore, least))
  claim every rank, ranked in passages.ranked_accounts(all_events, listed.size, least) {
    shows_account(result[2 + rank], indented(listed[ranked.beach].name), ranked.account)
  }

  var rows: List<List<Text>> = [
    row("All events", ["Events", "Shown", "Left out", "Swell"]),
    account_row("Offshore", passages.account(all_events, :offshore, least)),
  ]

  for ranked in passages.ranked_accounts(all_events, listed.size, least) {
    rows.push(account_row(beach_label(listed[ranked.beach].name), ranked.account))
  }

  rows
}

fn account_row(label: Str, account: Account) -> List<Text> {
  row(label, [
    account.event_count.with_commas(),
    account.shown.with_commas(),
    account.left_out.with_commas(),
    account.swell().with_commas(),
  ])
}
