// A realistic audit that's half done, for taking screenshots:
//
//     stet eval src/main.stet 'firm = showcase(); firm.lena.open_tab("/audits/{firm.id}").screenshot("work")'
import calls { Edit }
import server/scenarios { wait }
import ../share/figures { Tonnes }
import ../share/line_details { LineDetails, Scope, Title }
import ./account
import ./audits { Subject }
import ./firm { Firm, check_named, claim_named, complete_audit }
import ./lines
import ./spot_checks
import ./team

const report: [(Title, Scope, Tonnes)] = [
  ("Natural gas, Leeds bakery ovens", :scope_1, 18_420),
  ("Purchased wheat and flour", :scope_3, 24_900),
  ("Grid electricity, Leeds", :scope_2, 9_310),
  ("Dairy ingredients", :scope_3, 12_750),
  ("Delivery fleet diesel", :scope_1, 7_180),
  ("Packaging film and cartons", :scope_3, 5_460),
  ("Third-party haulage", :scope_3, 4_020),
  ("Grid electricity, Bristol", :scope_2, 3_240),
  ("Refrigerant leaks", :scope_1, 1_980),
  ("Sugar and sweeteners", :scope_3, 1_410),
  ("Employee commuting", :scope_3, 960),
  ("Food waste to landfill", :scope_3, 720),
  ("Purchased steam", :scope_2, 480),
  ("Business flights", :scope_3, 310),
  ("Forklift LPG", :scope_1, 190),
  ("Water supply and treatment", :scope_3, 120),
  ("Standby generators", :scope_1, 45),
]

pub fn showcase() -> Firm {
  Firm { id: first_id, lena, ann, bo, ann_id } = complete_audit()
  _ = lena.send(Server.account.rename(Edit.of("lena", "Lena Okafor")))
  _ = ann.send(Server.account.rename(Edit.of("ann", "Ann Whitlock")))
  _ = bo.send(Server.account.rename(Edit.of("bo", "Bo Lindqvist")))

  id = lena.send(
    Server.audits.start(Subject { company: "Harrow & Finch Bakeries", period: "FY 2026" }, 4_500)
  )
  lena.send(Server.team.add(id, lena.send(Server.team.list(first_id)).map(it => it.id)))
  lena.send(Server.lines.add(id, report.map(((name, scope, reported)) => LineDetails {
    name,
    scope,
    reported,
  })))

  check_named(
    ann,
    id,
    "Purchased wheat and flour",
    24_060,
    note: "March's delivery was counted twice.",
  )
  check_named(
    bo,
    id,
    "Natural gas, Leeds bakery ovens",
    18_420,
    note: "Twelve meter bills, file G-04.",
  )
  check_named(bo, id, "Dairy ingredients", 13_180, note: "They used the 2023 factor for butter.")
  claim_named(ann, id, "Grid electricity, Leeds")
  claim_named(bo, id, "Delivery fleet diesel")
  lena.send(Server.spot_checks.ask(id, 14, "Last year's was 2,900 t, and nobody flew less."))
  wait(40m)
  Firm { id, lena, ann, bo, ann_id }
}
