// The people and the audit that most scenes start from.
import server/scenarios { TestClient }
import ./audits { Subject }
import ./people { invited }
import ./team

// Lena leads the audit whose id is `id`, and Ann and Bo assist her.
pub data Firm { id: Text, lena: TestClient, ann: TestClient, bo: TestClient, ann_id: Text }

// An audit of Acme with an allowance of 100 t, and no lines yet.
pub fn empty_audit() -> Firm {
  ((lena, _), (ann, ann_id), (bo, bo_id)) = (invited("lena", :lead), invited("ann"), invited("bo"))
  id = lena.send(Server.audits.start(Subject { company: "Acme", period: "2026" }, 100))
  lena.send(Server.team.add(id, [ann_id, bo_id]))
  Firm { id, lena, ann, bo, ann_id }
}
