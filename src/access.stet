// Who may do what. Handlers don't test the caller themselves.
import server/http
import server/private_rows { Private }
import server/saved_state { Tx }

// Each role may do all that the ones above it in this table may. Accounts store the rank.
pub table Role | rank: Int {
  developer    | 0
  reviewer     | 1
  staff        | 2
  admin        | 3
}

pub fn may_admit(tx: Tx) -> Bool { tx.role >= Role.staff.rank }
pub fn may_add_scenario(tx: Tx) -> Bool { tx.role >= Role.staff.rank }
pub fn needs_admission(tx: Tx) -> Bool { tx.role < Role.reviewer.rank }

// Who is asking. The fields are private, so that handlers can't test a role themselves.
pub check Viewer { id: Text, sees_every_shop: Bool }

pub fn viewer_for(caller: http.SignedIn<Text>) -> Viewer {
  claim result.id == caller.id and result.sees_every_shop == (caller.role > 0)

  Viewer { id: caller.id, sees_every_shop: caller.role >= Role.reviewer.rank }
}

// In a change, everyone has only their own rows, so not even the admin can answer for a shop.
pub fn writer_for(tx: Tx) -> Viewer {
  claim result.id == tx.user_id and not result.sees_every_shop

  Viewer { id: tx.user_id, sees_every_shop: false }
}

pub fn Viewer.sees_shop(self, shop_id: Str) -> Bool { @sees_every_shop or shop_id == @id }

// Returns none if the viewer sees every shop.
pub fn Viewer.only_shop(self) -> Str? {
  claim (result is none) == @sees_every_shop and (result is none or result == @id)

  if @sees_every_shop { none } else { @id }
}

// Returns none if the viewer may not see this row.
pub fn Viewer.open<T: Copy + Owned>(self, stored: Private<T>) -> read T? {
  claim (result is not none) == (@sees_every_shop or stored.owner == @id)
  claim result is none or identical(result, inside(some(stored)))

  if not @sees_shop(stored.owner) { return none }
  stored.read(private_rows.read_as(stored.owner))
}

// What a row holds, whoever owns it. Only claims can ask.
pub spec fn inside<T: Copy + Owned>(stored: Private<T>?) -> T? {
  row = try stored
  row.read(private_rows.read_as(row.owner))
}
