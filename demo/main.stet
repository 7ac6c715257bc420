// A visitor looks through a help site for a way to get a refund. This prints the way they could
// have gone, and where the rest of their time went.
import detours { Trail }

data PageView { url: Text, seconds: Int }

const history: List<PageView> = [
  PageView { url: "/help", seconds: 8 },
  PageView { url: "/billing", seconds: 12 },
  PageView { url: "/invoices", seconds: 20 },
  PageView { url: "/invoices/tax", seconds: 45 },
  PageView { url: "/invoices?page=2", seconds: 6 },
  PageView { url: "/billing", seconds: 4 },
  PageView { url: "/sign-in", seconds: 15 },
  PageView { url: "/billing", seconds: 3 },
  PageView { url: "/plans", seconds: 30 },
  PageView { url: "/billing", seconds: 2 },
  PageView { url: "/refunds", seconds: 25 },
]

fn print_outline(trail: Trail<PageView>) {
  for line in trail.outline() {
    text = match line.step {
      :visit(visit) => visit.item.url + if visit.is_dead_end { " (dead end)" } else { "" }
      :side_trip(trip) => "side trip from {history[trip.left_at].url}, {trip.cost} s:"
    }

    Console.print("  ".repeat(line.depth) + text)
  }
}

fn main() {
  trail = detours.erase_loops(
    history,
    key: view => view.url.cut('?').0,
    cost: view => view.seconds,
    is_essential: view => view.url == "/sign-in",
  )

  print_outline(trail)
  Console.print("")
  Console.print("Direct trail: {trail.direct().map(view => view.url).join(" > ")}")
  Console.print("It took {trail.direct_cost} of the {trail.total_cost} seconds.")
}
