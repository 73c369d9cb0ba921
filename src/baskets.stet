// The weights that the overall index gives each group. A basket applies until the next one's month.
import error
import json { Json }
import time { YearMonth }
import server/http { Created, Reply, Request, Response, Staff }
import server/verbs { Verbs }
import ./paging { Page, Wanted }
import ./state { Basket, database, State, Weights }

pub fn add_routes(edit router: http.Router<Text>) {
  router.write("POST /baskets", add)
  router.read("GET /baskets", list)
}

data BasketView is Json { from: YearMonth, weights: Weights }

fn add(caller: Staff<Text>, request: Request, new: BasketView) -> Response {
  database.write(request, caller, (state, _) => {
    save(edit state, new)
    Created(new).respond()
  })
}

fn save(edit state: State, new: BasketView) {
  claim if succeeds { state.baskets.row(new.from)?.weights == new.weights }
  claim state.baskets.differs_only_at(old state.baskets, new.from)
  claim succeeds
    == ((old state).accepts_basket_from(new.from)
      and every group, _ in new.weights { state.groups.row(group) is not none })

  are_known = new.weights.all((group, _) => state.groups.has(group))
  error.check(are_known, "There is no such group.", code: "unknown_group")
  if not state.accepts_basket_from(new.from) {
    fail error.conflict(
      "A basket has to begin after the latest closed month.",
      code: "month_closed",
    )
  }

  state.baskets.put(new.from, Basket { weights: new.weights })
}

fn list(_: Staff<Text>, request: Request, wanted: Wanted) -> Page<BasketView> {
  database.read(request, state => {
    page = state.baskets.all().reversed().page(wanted.from, wanted.limit, (from, basket) => {
      BasketView { from, weights: basket.weights }
    })

    Page { items: page.items, next: page.next }
  })
}
