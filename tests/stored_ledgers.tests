// Ledgers that earlier versions of the package stored, byte for byte. Stores still hold such texts,
// so they're written out. If they came from the encoder, a change of format would go unnoticed.

pub const stored_plan = `,"plan":{"split_point":1500000,"claim_limit":20000000,`
  + `"expected_primary":2000000,"excess_credibility":0.1000}`

// A claim's closing on 2026-09-15, for the usual rating.
fn stored_trigger(id: Str, claim_id: Str = "C-1", plan: Str = "") -> Text {
  trigger = `{"id":"ID","rating":{"employer":"acme","effective_date":"2026-07-01","window":`
    + `{"first_day":"2026-07-01","last_day":"2026-12-31"},"expected_losses":5000000,`
    + `"credibility":0.4000PLAN},"event":{"claim_closed":"CLAIM"},"date":"2026-09-15"}`
  trigger.replace("ID", id).replace("CLAIM", claim_id).replace("PLAN", plan)
}

// T-1 is finished, though its claim wasn't listed, so its revision has no losses.
pub fn ledger_revised_without_its_claim() -> Text {
  stored = `{"employer":"acme","triggers":{"T-1":FIRST},"revisions":{"T-1":{"trigger":FIRST,`
    + `"number":1,"losses":0,"modifier":0.60,"is_retroactive":true,"applies_from":"2026-07-01"}}}`
  stored.replace("FIRST", stored_trigger("T-1"))
}

// T-1 is finished.
pub fn ledger_from_before_plans() -> Text {
  stored = `{"employer":"acme","triggers":{"T-1":FIRST},"revisions":{"T-1":{"trigger":FIRST,`
    + `"number":1,"losses":12000000,"modifier":1.56,"is_retroactive":true,`
    + `"applies_from":"2026-07-01"}}}`
  stored.replace("FIRST", stored_trigger("T-1"))
}

// T-1 is finished, and T-2 is waiting for C-11.
pub fn ledger_from_before_withdrawals() -> Text {
  stored = `{"employer":"acme","triggers":{"T-1":FIRST,"T-2":SECOND},"revisions":{"T-1":`
    + `{"trigger":FIRST,"number":1,"losses":12000000,"modifier":1.56,"is_retroactive":true,`
    + `"applies_from":"2026-07-01"}}}`
  stored.replace("FIRST", stored_trigger("T-1")).replace("SECOND", stored_trigger("T-2", "C-11"))
}

// T-1 hasn't run, and its rating ends with this text for its plan.
pub fn ledger_with_t1_pending(plan: Str) -> Text {
  stored = `{"employer":"acme","triggers":{"T-1":FIRST},"revisions":{}}`
  stored.replace("FIRST", stored_trigger("T-1", plan: plan))
}

// Neither T-1 nor T-2 has run, and only T-2 has the plan.
pub fn ledger_with_a_clash() -> Text {
  stored = `{"employer":"acme","triggers":{"T-1":FIRST,"T-2":SECOND},"revisions":{}}`
  second = stored_trigger("T-2", plan: stored_plan)
  stored.replace("FIRST", stored_trigger("T-1")).replace("SECOND", second)
}
