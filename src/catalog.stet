// The routes for what the team follows.
import json { Json }
import server/http { Created, Reply, Request, Response, Staff }
import server/verbs { Verbs }
import ./state { database, Label, Shop }

pub fn add_routes(edit router: http.Router<Text>) { router.write("POST /shops", add_shop) }

data NewShop is Json { name: Label, address: Label }
data ShopView is Json { id: Text, name: Text, address: Text }

fn add_shop(caller: Staff<Text>, request: Request, new: NewShop) -> Response {
  database.write(request, caller, (state, tx) => {
    id = tx.new_id()
    state.shops.insert(id, Shop { name: new.name, address: new.address })
    Created(ShopView { id, name: new.name, address: new.address }).respond()
  })
}
