// The routes by which admins say who is a pharmacy's staff, and who translates what.
import error
import json { Json }
import server/http { Request, Response, SignedIn }
import server/members { Member }
import server/verbs { Verbs }
import ./access { Admin, Assignment }
import ./languages { Language }
import ./paging { Page, PageQuery }
import ./state { database, State }

pub fn add_routes(edit router: http.Router<Text>) {
  router.read("GET /me", show_self)
  router.read("GET /members", list)

  // The longest list of pharmacies takes 70 KB.
  router.with(http.Options { max_body: 128 << 10 }, group => {
    group.write("PUT /members/:member/assignment", assign)
  })
}

data MemberView is Json {
  id: Text,
  name: Text,
  is_admin: Bool,
  pharmacies: List<Text>,
  reads: List<Language>,
  writes: List<Language>,
}

fn view(state: State, member: Member) -> MemberView {
  Assignment { pharmacies, reads, writes } = state.assignment(member.id)
  is_admin = member.role >= access.admin_role
  MemberView { id: member.id, name: member.name, is_admin, pharmacies, reads, writes }
}

fn show_self(caller: SignedIn<Text>, request: Request) -> MemberView {
  member = error.found(database.members().get(caller.id))
  database.read(request, state => view(state, member))
}

fn list(_: Admin, request: Request, wanted: PageQuery) -> Page<MemberView> {
  page = database.members().list(wanted.from, wanted.limit)
  database.read(request, state => {
    Page { items: page.items.map(member => view(state, member)), next: page.next }
  })
}

type Languages = List<Language> where Set.of(it).size == it.size, "can't have a language twice"
type PharmacyIds = List<Text> where it.size <= 2_000

data AssignmentForm is Json {
  pharmacies: PharmacyIds = [],
  reads: Languages = [],
  writes: Languages = [],
}

fn assign(caller: Admin, request: Request, member: Str, form: AssignmentForm) -> Response {
  database.write(request, caller, (state, tx) => {
    account = error.found(tx.members.get(member))
    if not form.pharmacies.all(id => state.pharmacies.has(id)) {
      fail error.bad_request("One of those pharmacies isn't listed.", code: "unknown_pharmacy")
    }

    AssignmentForm { pharmacies, reads, writes } = form
    state.assignments.put(member, Assignment { pharmacies, reads, writes })
    http.json_of(200, view(state, account))
  })
}
