// `stet accept` wrote this. Don't edit it (stet doc SCHEMAS).
stet 55
program src/main.stet

type ./src/main.Report in bytes by std/format.Coded<std/bytes.Format<std/bytes.Anywhere>>
  sum -	9f5ebf7ac7bded0c14482b38fbcbc784 read
  step 1 8c85531a	-	ac46ea99417ac8ac	new

copy from_deps/local_detours/detours.stet	import
  import ./summary

copy from_deps/local_detours/detours.stet	Summary
  pub type Summary<K: Key + Copy + Owned> = summary.Summary<K>

copy from_deps/local_detours/figures.stet	PlaceFigures
  internal data PlaceFigures<N> {
    visits: N,
    histories: N,
    direct_cost: N,
    erased_cost: N,
    dead_ends: N,
    abandoned: N,
    side_trips: N,
    side_trip_cost: N,
  }

copy from_deps/local_detours/figures.stet	LinkFigures
  internal data LinkFigures<N> { followed: N, wrong_turns: N, wrong_turn_cost: N }

copy from_deps/local_detours/summary.stet	import
  import bytes { Bytes }
  import json { Json }
  import ./figures { LinkFigures, PlaceFigures }

copy from_deps/local_detours/summary.stet	SavedSummary
  pub data SavedSummary<K> {
    histories: Int,
    total_cost: Int,
    direct_cost: Int,
    places: List<Place<K>>,
    links: List<Link<K>>,
  }

copy from_deps/local_detours/summary.stet	SavedSummary is Json
  pub SavedSummary<K: Json> is Json { carries = K.unlined }

copy from_deps/local_detours/summary.stet	SavedSummary is Bytes
  pub SavedSummary<K: Bytes<For>> is Bytes

copy from_deps/local_detours/summary.stet	Summary is StandIn
  pub Summary<K: Key + Copy + Owned> is StandIn {
    rejection = "must have costs that add up, no negative count, no repeats and no stray link"

    fn stand_in(self) -> SavedSummary<K> {
      SavedSummary {
        histories: @histories,
        total_cost: @total_cost,
        direct_cost: @direct_cost,
        places: @by_place.map((key, figures) => place_of(key, figures)),
        links: @by_link.map(((from, to), figures) => link_of(from, to, figures)),
      }
    }

    fn from_stand_in(take saved: SavedSummary<K>) -> Summary<K>? {
      if not saved.has_no_negative_count() or not saved.costs_add_up() { return none }

      by_place = try table_of(saved.places, place => place.key, figures_of_place)
      by_link = try table_of(saved.links, link => (link.from, link.to), figures_of_link)
      for link in saved.links {
        if link.from == link.to or not by_place.has(link.from) or not by_place.has(link.to) {
          return none
        }
      }

      Summary {
        histories: saved.histories,
        total_cost: saved.total_cost,
        direct_cost: saved.direct_cost,
        by_place,
        by_link,
      }
    }
  }

copy from_deps/local_detours/summary.stet	table_of
  fn table_of<R, K: Key + Copy, V: Copy>(
    rows: [R],
    key: fn(R) -> K,
    value: fn(R) -> V,
  ) -> Map<K, V>? {
    var table = Map<K, V>()
    table.reserve(rows.size)
    for done, row in rows {
      if table.has(key(row)) { return none }
      table.put(key(row), value(row))
    }

    table
  }

copy from_deps/local_detours/summary.stet	SavedSummary.has_no_negative_count
  fn SavedSummary.has_no_negative_count(self) -> Bool {
    @histories >= 0
      and @places.all(
        place => place.visits >= 0
          and place.histories >= 0
          and place.dead_ends >= 0
          and place.abandoned >= 0
          and place.side_trips >= 0
      )
      and @links.all(link => link.followed >= 0 and link.wrong_turns >= 0)
  }

copy from_deps/local_detours/summary.stet	SavedSummary.costs_add_up
  fn SavedSummary.costs_add_up(self) -> Bool {
    lost = i128(@total_cost) - @direct_cost
    @places.sum(place => i128(place.direct_cost)) == @direct_cost
      and @places.sum(place => i128(place.erased_cost)) == lost
      and @places.sum(place => i128(place.side_trip_cost)) == lost
  }

copy from_deps/local_detours/summary.stet	figures_of_place
  fn figures_of_place<K>(place: Place<K>) -> PlaceFigures<Int> {
    PlaceFigures {
      visits: place.visits,
      histories: place.histories,
      direct_cost: place.direct_cost,
      erased_cost: place.erased_cost,
      dead_ends: place.dead_ends,
      abandoned: place.abandoned,
      side_trips: place.side_trips,
      side_trip_cost: place.side_trip_cost,
    }
  }

copy from_deps/local_detours/summary.stet	figures_of_link
  fn figures_of_link<K>(link: Link<K>) -> LinkFigures<Int> {
    LinkFigures {
      followed: link.followed,
      wrong_turns: link.wrong_turns,
      wrong_turn_cost: link.wrong_turn_cost,
    }
  }

copy from_deps/local_detours/summary.stet	Place
  pub data Place<K> {
    key: K,
    visits: Int,
    histories: Int,
    direct_cost: Int,
    erased_cost: Int,
    dead_ends: Int,
    abandoned: Int,
    side_trips: Int,
    side_trip_cost: Int,
  }

copy from_deps/local_detours/summary.stet	Link
  pub data Link<K> { from: K, to: K, followed: Int, wrong_turns: Int, wrong_turn_cost: Int }

copy from_deps/local_detours/summary.stet	Summary
  pub type Summary<K: Key + Copy + Owned> {
    pub readonly histories: Int = 0,
    pub readonly total_cost: Int = 0,
    pub readonly direct_cost: Int = 0,

    by_place: Map<K, PlaceFigures<Int>> = Map(),
    by_link: Map<(K, K), LinkFigures<Int>> = Map(),
  }
    claim @by_place.values().sum(place => place.direct_cost) == @direct_cost
    claim @by_place.values().sum(place => place.erased_cost) == @total_cost - @direct_cost
    claim @by_place.values().sum(place => place.side_trip_cost) == @total_cost - @direct_cost

    claim @histories >= 0

copy from_deps/local_detours/summary.stet	place_of
  fn place_of<K: Copy>(key: K, figures: PlaceFigures<Int>) -> Place<K> {
    Place {
      key,
      visits: figures.visits,
      histories: figures.histories,
      direct_cost: figures.direct_cost,
      erased_cost: figures.erased_cost,
      dead_ends: figures.dead_ends,
      abandoned: figures.abandoned,
      side_trips: figures.side_trips,
      side_trip_cost: figures.side_trip_cost,
    }
  }

copy from_deps/local_detours/summary.stet	link_of
  fn link_of<K: Copy>(from: K, to: K, figures: LinkFigures<Int>) -> Link<K> {
    Link {
      from,
      to,
      followed: figures.followed,
      wrong_turns: figures.wrong_turns,
      wrong_turn_cost: figures.wrong_turn_cost,
    }
  }

copy src/main.stet	import
  import bytes { Bytes }
  import json { Json }
  import ../from_deps/local_detours/detours

copy src/main.stet	Report
  data Report is Json, Bytes { week: Int, summary: detours.Summary<Text> }
