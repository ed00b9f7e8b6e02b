// What's known about one cross: a summary below the table, and a full report that scrolls.
import time { Date }
import extra/term_ui as ui
import extra/tui { Run, Style }
import ../ancestry { Ancestry, Share }
import ../collection { Collection }
import ../plant { Cross }
import ./layout { rows_needed }
import ./styles
import ./wording

const summary_share_rows = 5

// The panel grows if the advice needs more than two rows, so that it can't crowd out the shares.
pub fn show_summary(collection: Collection, cross: Cross, today: Date, columns: Size) {
  advice = advice_runs(collection, cross, today)
  advice_rows = max(tui.wrap(advice, max(columns - 4, 1)).size, 2)
  title = collection.cross_name(cross)
  ui.panel(title, height: :fixed(10 + advice_rows), padding: (1, 0), () => {
    ui.styled_text(advice)
    ui.spacer()
    ui.row(height: :fixed(summary_share_rows), gap: 2, () => {
      ancestry = collection.cross_ancestry(cross)
      ui.with_size((width, _) => show_main_shares(ancestry, width))
      ui.column(width: :fixed(30), () => show_seasons(collection, cross, today))
    })

    (closeness, forebears) = wording.of_kinship(collection, cross)
    for line in [closeness, forebears, wording.of_attempts(collection, cross)] { ui.label(line) }
  })
}

pub fn show_report(collection: Collection, cross: Cross, today: Date) {
  ui.column(gap: 1, () => {
    ui.text(collection.cross_name(cross), style: styles.heading)
    ui.styled_text(advice_runs(collection, cross, today))
    shares = collection.cross_ancestry(cross).shares()
    ui.column(() => for share in shares { ui.text(share_line(share)) })
    (closeness, forebears) = wording.of_kinship(collection, cross)
    ui.text("{closeness}\n{forebears}\n{wording.of_attempts(collection, cross)}")
  })
}

fn advice_runs(collection: Collection, cross: Cross, today: Date) -> List<Run> {
  outlook = collection.outlook(cross, today)
  style = if outlook.verdict is :suggested(_, _) { styles.good } else { styles.plain }
  var runs: List<Run> = [Run { text: wording.of_advice(collection, outlook, today), style }]
  if wording.of_collecting(outlook.step) is some(line) { runs.push(Run { text: "\n{line}" }) }
  runs
}

// A species' line may be cut short. The unknown share's wraps, and takes its rows from the species.
fn show_main_shares(ancestry: Ancestry, width: Size) {
  shares = ancestry.shares()
  unknown = shares.first_where(share => share.source is :unknown)
  extra_rows = unknown.map(share => rows_needed(unknown_line(share, width), width) - 1) else 0
  for share in ancestry.summary(max(summary_share_rows - extra_rows, 2)) {
    if share.source is :unknown {
      ui.text(unknown_line(share, width))
    } else {
      ui.label(share_line(share))
    }
  }
}

// The fraction is left out if it would leave no row for the species.
fn unknown_line(share: Share, width: Size) -> Text {
  share_line(share, is_exact: rows_needed(share_line(share), width) < summary_share_rows)
}

fn share_line(share: Share, is_exact: Bool = true) -> Text {
  fraction: Text = if is_exact { share.fraction() } else { "" }
  "{fraction.pad_start(6)} {wording.percent(share.approximate()).pad_start(6)}  {share.name()}"
}

fn show_seasons(collection: Collection, cross: Cross, today: Date) {
  (seed, pollen) = (collection.plant(cross.seed), collection.plant(cross.pollen))
  show_year("", month => Run {
    text: time.month_names[month - 1][..1],
    style: if month == today.month { styles.open_tab } else { styles.muted },
  })

  for (title, plant) in [("seed", seed), ("pollen", pollen)] {
    show_year(title, month => {
      is_shared = pollen.is_growing and pollen.season.has(month) and seed.season.has(month)
      Run {
        text: if plant.is_growing and plant.season.has(month) { "●" } else { "·" },
        style: if is_shared { styles.good } else { styles.plain },
      }
    })
  }
}

fn show_year(title: Str, mark: fn(time.Month) -> Run) {
  var runs: List<Run> = [Run { text: title.pad_start(6), style: styles.muted }]
  for month in 1..=12 { runs += [Run { text: " " }, mark(month)] }
  ui.styled_text(runs, wraps: false)
}
