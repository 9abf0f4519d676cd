// The tables that the command prints at the end.
import unicode
import ./activity { Activity, show_load }
import ./census { Row }
import ./journal { Service }
import ./names { show_path }
import ./waits { Summary }

// A folder's `load` is its own count, and `branch` adds everything below it, whoever owns that.
pub fn tree(rows: [Row], activities: [Activity]) -> Text {
  own = rows.map(row => activities[row.owner].of(row.link.id))
  var branch = copy own
  for at, row in reverse rows {
    if row.parent is some(parent) { branch[parent] += branch[at] }
  }

  var cells: List<List<Text>> = [["server", "load", "branch", "entry"]]
  for at, row in rows {
    path = show_path(row.path, row.link.kind)
    cells.push(match row.link.kind {
      :file => ["{row.owner}", "", "", path]
      :folder => ["{row.owner}", show_load(own[at]), show_load(branch[at]), path]
    })
  }

  unicode.format_table(cells, [:right, :right, :right])
}

// `services` is none if servers take no time.
pub fn servers(rows: [Row], activities: [Activity], services: [Service]?) -> Text {
  var entries = List.filled(activities.size, 0)
  for row in rows { entries[row.owner] += 1 }

  var cells: List<List<Text>> = [["server", "load", "entries"]]
  for id, activity in activities {
    cells.push(["{id}", show_load(activity.total()), "{entries[id]}"])
  }

  if services is some(all) {
    cells[0].append(["served", "peak"])
    for id, service in all { cells[id + 1].append(["{service.served}", "{service.peak}"]) }
  }

  unicode.format_table(cells, [:right, :right, :right, :right, :right])
}

pub fn wait_times(summaries: [Summary]) -> Text {
  var cells: List<List<Text>> = [["wait (ms)", "count", "median", "p99", "longest"]]
  for row in summaries {
    cells.push([row.group.name, "{row.count}", "{row.median}", "{row.p99}", "{row.longest}"])
  }

  unicode.format_table(cells, [:left, :right, :right, :right, :right])
}
