// A small market for the scenes, which counts its own rounds from January 2026.
import server/scenarios { Reply }
import ./fieldwork { nth_month }
import ./helpers { Team, is_refused, missing, offered, priced }

// A scene is about the beans, which start in the team's group, Coffee. The other coffees and the
// teas cost 400 unless it says otherwise.
pub data Market {
  team: Team,
  tea_group: Text,
  beans: Text,
  coffees: List<Text>,
  teas: List<Text> = [],
  rounds: Int = 0,
  reports: List<Text> = [],  // Ann's latest on each product
}

pub fn Market.new(coffees: Size = 3, teas: Size = 0) -> Market {
  team = Team()
  var market = Market {
    team,
    tea_group: team.add_group("Tea"),
    beans: team.track("Beans"),
    coffees: List.filled_by(coffees, _ => team.track("Ground")),
  }

  for _ in 0..teas { market.add_tea() }
  market
}

// Everything costs 400 in January, whose round is closed, and the basket is Coffee 600 and Tea 400.
pub fn Market.after_january(coffees: Size, teas: Size) -> Market {
  var market = Market(coffees, teas)
  expect market.weigh("2026-01", 600, 400).status() == 201
  market.run(priced(400))
  market
}

pub fn Market.add_tea(edit self) {
  @teas.push(Team { ..@team, group: @tea_group }.track("Leaves"))
}

pub fn Market.products(self) -> List<Text> { @coffees + @teas + [@beans] }

pub fn Market.move_to_tea(self, product: Str) {
  reply = @team.move(product, @tea_group)
  expect reply.status() == 200 and reply.text_at("group") == @tea_group
}

pub fn Market.weigh(self, from: Str, coffee: Int, tea: Int) -> Reply {
  @team.weigh(from, [(@team.group, coffee), (@tea_group, tea)])
}

// ## The steps of a round

// The month of the latest round.
pub fn Market.month(self) -> Text { "{nth_month(@rounds - 1)}" }

// Opens the next round, in which Ann claims the list.
pub fn Market.begin(edit self) {
  @rounds += 1
  @team.begin(@month())
}

// Ann reports on every product, with the beans last.
pub fn Market.report(edit self, beans: Str, coffees: [Text] = [], teas: [Text] = []) {
  @reports = or_400(coffees, @coffees.size) + or_400(teas, @teas.size) + [beans]
  for at, product in @products() {
    expect @team.report(@month(), product, @reports[at]).status() == 201
  }
}

fn or_400(reports: [Text], count: Size) -> List<Text> {
  expect reports.size <= count
  List.filled_by(count, at => reports.get(at) else priced(400))
}

pub fn Market.collect(edit self, beans: Str, coffees: [Text] = [], teas: [Text] = []) {
  @begin()
  @report(beans, coffees, teas)
}

pub fn Market.rechecks_due(self) -> List<Text> { offered(@team.bob, @month()) }

pub fn Market.close(self) { expect @team.close(@month()).status() == 200 }

pub fn Market.force_close(self) { @team.force_close(@month()) }

pub fn Market.confirm_and_close(self) { @team.confirm_and_close(@month(), @products(), @reports) }

// ## Whole rounds

// A round in which no recheck is due.
pub fn Market.run(edit self, beans: Str, coffees: [Text] = [], teas: [Text] = []) {
  @collect(beans, coffees, teas)
  @close()
}

// A round in which each recheck finds what Ann did.
pub fn Market.run_confirmed(edit self, beans: Str, coffees: [Text] = [], teas: [Text] = []) {
  @collect(beans, coffees, teas)
  @confirm_and_close()
}

// A round in which the beans are the only recheck, and Bob finds `second`.
pub fn Market.run_rechecked(edit self, first: Str, second: Str, coffees: [Text] = []) {
  @collect(first, coffees)
  expect @rechecks_due() == [@beans]
  expect is_refused(@team.close(@month()), 409, "rechecks_due")
  @team.recheck(@month(), @beans, second)
  @close()
}

// Three rounds without the beans, in the last of which Ann names a replacement.
pub fn Market.lose_and_replace(edit self) {
  for _ in 0..2 { @run(missing) }
  @collect(missing)
  expect @team.replace(@month(), @beans, "Decaf").status() == 201
  @close()
}

// ## What's published

pub fn Market.series_path(self) -> Text { "/products/{@beans}/series" }

pub fn Market.coffee_path(self) -> Text { @team.index_path() }

pub fn Market.tea_path(self) -> Text { "/groups/{@tea_group}/index" }

pub fn Market.figures(self, path: Str) -> Text { @team.figures(path) }

pub fn Market.column(self, path: Str, field: Str) -> List<Int> { @team.column(path, field) }

pub fn Market.read(self, path: Str) -> Reply { @team.boss.get(path) }
