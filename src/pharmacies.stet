// The routes for the list of pharmacies.
import error
import json { Json }
import server/http { Anyone, Created, Reply, Request, Response }
import server/verbs { Verbs }
import ./access { Admin }
import ./paging { Page, PageQuery }
import ./state { database, Pharmacy }
import ./texts { NewLine }

pub fn add_routes(edit router: http.Router<Text>) {
  router.read("GET /pharmacies", list)
  router.write("POST /pharmacies", create)
  router.write("PUT /pharmacies/:pharmacy", update)
}

data PharmacyForm is Json { name: NewLine, address: NewLine }
data PharmacyView is Json { id: Text, name: Text, address: Text }

fn view(id: Str, pharmacy: Pharmacy) -> PharmacyView {
  PharmacyView { id, name: pharmacy.name, address: pharmacy.address }
}

fn list(_: Anyone, request: Request, wanted: PageQuery) -> Page<PharmacyView> {
  database.read(request, state => {
    paging.reply(state.pharmacies.all().page(wanted.from, wanted.limit, (id, row) => view(id, row)))
  })
}

fn create(caller: Admin, request: Request, form: PharmacyForm) -> Response {
  database.write(request, caller, (state, tx) => {
    id = tx.new_id()
    row = Pharmacy { name: form.name, address: form.address }
    state.pharmacies.insert(id, row)
    Created(view(id, row)).respond()
  })
}

fn update(caller: Admin, request: Request, pharmacy: Str, form: PharmacyForm) -> Response {
  database.write(request, caller, (state, _) => {
    if not state.pharmacies.has(pharmacy) { fail error.not_found() }
    row = Pharmacy { name: form.name, address: form.address }
    state.pharmacies.put(pharmacy, row)
    http.json_of(200, view(pharmacy, row))
  })
}
