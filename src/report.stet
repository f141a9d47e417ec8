// Says how full the archive's leaves are, beside what plain halving would have left.
import ./halving { Insert }
import ./header { Header }
import ./index { Spot }
import ./leaf { Leaf }
import ./pager { Pager }
import ./tree

data Survey { header: Header, used_bytes: Int, leaves: Int, halving_leaves: Int }

// The arrival numbers give the order in which to replay the messages that remain.
fn survey(edit pages: Pager) -> Survey {
  var arrivals = List<(Size, Insert)>(), used_bytes = 0, leaves = 0
  tree.each_leaf(edit pages, visit: (edit _open, _, held) => {
    for found in held.entries {
      arrivals.push((found.arrival, Insert { key: found.key, size: found.size() }))
    }

    used_bytes += held.used
    leaves += 1
  })

  arrivals.sort_by_int(arrived => arrived.0)
  halving_leaves = halving.leaf_count(arrivals.map(arrived => arrived.1))
  Survey { header: pages.header, used_bytes, leaves, halving_leaves }
}

pub fn summary(edit pages: Pager) -> Text {
  Survey { header, used_bytes, leaves, halving_leaves } = survey(edit pages)
  tally = header.tally
  [
    row("messages", header.message_count),
    row("pages of all kinds", header.page_count),
    row("free pages", header.free_count),
    "",
    "leaves",
    row("  in this archive", leaves) + "  {fullness(used_bytes, leaves)} full",
    row("  with plain halving", halving_leaves) + "  {fullness(used_bytes, halving_leaves)} full",
    "",
    "how room was made",
    row("  ascending splits", tally.ascending_splits),
    row("  descending splits", tally.descending_splits),
    row("  shifts sideways", tally.shifts),
    row("  two pages into three", tally.three_way_splits),
    row("  a lone page halved", tally.half_splits),
  ].join("\n")
}

fn row(label: Str, count: Int) -> Text { label.pad_end(22) + count.with_commas().pad_start(12) }

// The share of the leaves' room that's used, rounded down.
fn fullness(used_bytes: Int, leaves: Int) -> Text {
  tenths = used_bytes * 1000 / (leaves * leaf.capacity)
  "{tenths / 10}.{tenths % 10}%"
}

pub const leaf_heading = "page\tfirst\tlast\tmessages\tfull\trun"

// One line about a leaf, to go under `leaf_heading`.
pub fn leaf_line(spot: Spot, held: Leaf) -> Text {
  ends = [held.entries.first(), held.entries.last()].map(end => {
    if end is some(found) { "{found.key.conversation}:{found.key.time}" } else { "-" }
  })

  run = held.latest_run()?.name else "-"
  "{spot.page}\t{ends.join("\t")}\t{held.entries.size}\t{fullness(held.used, 1)}\t{run}"
}
