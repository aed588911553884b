// Takes generated steps for several employers, and compares the package with plain lists.

import rerate { Claim, ClaimId, Event, Rating, Revision, Trigger, Valuation, Window }
import rerate { ClaimSystem, LedgerStore, MemoryStore, PolicySystems }
import rerate { SplitFigures, SplitPlan }
import time { Date }
import ../samples { day }
import ./plain_plan { PlainClaim, rate_plainly }

// With so few of each, steps often name the same one.
type Employer = acme | bolt | cole
type Id = a | b | c | d
type Amount = Int where 0 <= it <= 1_000_000_00

table When    | date: Str {
  long_before | "0000-01-01"
  day_before  | "2026-06-30"
  first_day   | "2026-08-01"
  last_day    | "2026-12-31"
  day_after   | "2027-01-01"
  far_ahead   | "9999-12-31"
}

table Marks        | is_medical_only: Bool | accident: Str {
  plain            | false                 | ""
  medical          | true                  | ""
  in_crash         | false                 | "a"
  medical_in_crash | true                  | "a"
}

type Step =
  | record(Employer, Id, When)
  | withdraw(Employer, Id)
  | revalue(Employer, Id, Amount)
  | recover(Employer, Id, Amount)
  | mark(Employer, Id, Marks)
  | list_all_but(Employer, List<Id>)
  | run(Employer, Id)
  | run_pending
  | close_or_open_desk

// A claim that no step has touched is listed with no valuations.
shared type ClaimFile {
  claims: Map<Text, Map<ClaimId, Claim>> = Map(),
  left_out: Map<Text, List<Id>> = Map(),
}

ClaimFile is ClaimSystem {
  fn current_claims(self, rating: Rating) -> ClaimSystem.current_claims {
    claims = @claims.get(rating.employer) else Map()
    listed = Id.all.filter(id => not (@left_out.get(rating.employer) else []).has(id))
    :found(Map.of(listed, id => (Text(id.name), claims.get(id.name) else Claim { valuations: [] })))
  }
}

fn ClaimFile.revalue(edit self, employer: Str, id: Str, incurred: Amount) {
  edit claims = @claims.get_or_insert(employer, Map())
  edit one = claims.get_or_insert(id, Claim { valuations: [] })
  one.valuations.push(Valuation { date: day("2026-01-31"), incurred })
}

fn ClaimFile.recover(edit self, employer: Str, id: Str, amount: Amount) {
  edit claims = @claims.get_or_insert(employer, Map())
  claims.get_or_insert(id, Claim { valuations: [] }).recoveries.push(amount)
}

fn ClaimFile.mark(edit self, employer: Str, id: Str, marks: Marks) {
  edit claims = @claims.get_or_insert(employer, Map())
  edit one = claims.get_or_insert(id, Claim { valuations: [] })
  one.is_medical_only = marks.is_medical_only
  one.accident_id = marks.accident
}

shared type Desk { is_open: Bool = true, received: List<Revision> = [] }

Desk is PolicySystems {
  fn send(edit self, revision: Revision) -> PolicySystems.send {
    if not @is_open { return :down("closed") }
    @received.push(revision)
    :accepted
  }
}

with LedgerStore = MemoryStore.new(), ClaimSystem = ClaimFile {}, PolicySystems = Desk {}

const plan = SplitPlan {
  split_point: 20,
  claim_limit: 500,
  expected_primary: 40,
  excess_credibility: 0.25,
  maximum_modifier: 2,
}

// Acme's triggers have no plan, all of Cole's have one, and Bolt has some of each.
fn trigger_for(employer: Employer, id: Id, when: When) -> Trigger {
  rating = Rating {
    employer: employer.name,
    effective_date: day("2026-07-01"),
    window: Window { first_day: day("2026-08-01"), last_day: day("2026-12-31") },
    expected_losses: 100,
    credibility: 1,
    plan: if employer is :cole or (employer is :bolt and id is :a | :c) { plan } else { none },
  }

  event: Event = if id is :a | :b { :claim_closed(id.name) } else { :recovery_received(id.name) }
  Trigger { id: id.name, rating, event, date: day(when.date) }
}

// What a revision should say. With no plan, each cent of losses is 0.01 of the modifier.
data Expected {
  trigger: Trigger,
  number: Int,
  losses: Int,
  rated: (Int, SplitFigures?),
  is_retroactive: Bool,
  from: Date,
}

fn as_expected(revision: Revision) -> Expected {
  expect revision.trigger.rating.plan is not none or revision.modifier.units == revision.losses
  Expected {
    trigger: revision.trigger,
    number: revision.number,
    losses: revision.losses,
    rated: (revision.modifier.units, revision.split),
    is_retroactive: revision.is_retroactive,
    from: revision.applies_from,
  }
}

data Entry {
  employer: Employer,
  id: Id,
  when: When,
  made: Expected? = none,
  is_sent: Bool = false,
  is_withdrawn: Bool = false,
}

type Model {
  entries: List<Entry> = [],
  incurred: Map<(Employer, Id), Int> = Map(),
  recovered: Map<(Employer, Id), Int> = Map(),
  marks: Map<(Employer, Id), Marks> = Map(),
  left_out: Map<Employer, List<Id>> = Map(),
  is_desk_open: Bool = true,
  sent: List<Expected> = [],
}

fn Model.find(self, employer: Employer, id: Id) -> Int? {
  @entries.find_where(entry => entry.employer == employer and entry.id == id)
}

// Sends the employer's unsent revision, if it has one. Returns false if that's refused.
fn Model.flush(edit self, employer: Employer) -> Bool {
  for edit entry in @entries {
    if entry.employer == employer and not entry.is_sent and entry.made is some(made) {
      if not @is_desk_open { return false }
      @sent.push(made)
      entry.is_sent = true
    }
  }

  true
}

type Answer = revised(Expected) | desk_closed | waiting_for(Id) | withdrawn

fn Model.run(edit self, at: Int) -> Answer {
  Entry { employer, id, when, made, is_sent, is_withdrawn } = copy @entries[at]
  if is_withdrawn { return :withdrawn }
  if not is_sent and not @flush(employer) { return :desk_closed }
  if made is some(earlier) { return :revised(earlier) }

  listed = Id.all.filter(each => not (@left_out.get(employer) else []).has(each))
  if not listed.has(id) { return :waiting_for(id) }

  claims = listed.map(each => {
    key = (employer, each)
    net = max((@incurred.get(key) else 0) - (@recovered.get(key) else 0), 0)
    marks = @marks.get(key) else Marks.plain
    PlainClaim { net, is_medical_only: marks.is_medical_only, accident: marks.accident }
  })

  expected = Expected {
    trigger: trigger_for(employer, id, when),
    number: 1 + @entries.count(entry => entry.employer == employer and entry.made is not none),
    losses: claims.sum(each => each.net),
    rated: rate_plainly(claims, trigger_for(employer, id, when).rating),
    is_retroactive: when is :first_day | :last_day,
    from: day(if when is :day_after | :far_ahead { when.date } else { "2026-07-01" }),
  }

  @entries[at].made = expected
  if @flush(employer) { :revised(expected) } else { :desk_closed }
}

// Runs what's pending in the order that the store lists it, which the package doesn't choose.
fn check_run_pending(edit model: Model) {
  pending = model.entries.filter(entry => entry.is_pending())
  outcomes = rerate.run_pending()
  expect outcomes.size == pending.size

  var reached = List<Trigger>()
  for outcome in outcomes {
    trigger = match outcome {
      :revised(revision) => revision.trigger
      :failed(pending_trigger, _) => pending_trigger
    }

    at = model.entries.find_where(entry => entry.trigger() == trigger) else panic("it was recorded")
    match model.run(at) {
      :revised(made) => expect outcome is :revised(revision) and as_expected(revision) == made
      :desk_closed => expect outcome is :failed(_, :policy_systems_down(_))
      :waiting_for(id) => expect outcome == :failed(trigger, :claim_missing(id.name))
      :withdrawn => panic("a withdrawn trigger isn't run")
    }

    reached.push(trigger)
  }

  expect pending.all(entry => reached.has(entry.trigger()))
}

fn Entry.trigger(self) -> Trigger { trigger_for(@employer, @id, @when) }

fn Entry.is_pending(self) -> Bool { not @is_sent and not @is_withdrawn }

// An employer's triggers are all for one rating, whose details differ only in the plan.
fn check_record(edit model: Model, new: Entry) {
  trigger = new.trigger()
  clash = model.entries.first_where(
    entry => entry.employer == new.employer
      and entry.is_pending()
      and entry.made is none
      and entry.trigger().rating.plan != trigger.rating.plan
  )

  if model.entries.any(entry => entry.trigger() == trigger) {
    expect rerate.record(trigger) succeeds
  } else if model.find(new.employer, new.id) is not none {
    expect rerate.record(trigger) fails :id_reused
  } else if clash is some(earlier) {
    expect rerate.record(trigger) fails :rating_clash(earlier.id.name)
  } else {
    expect rerate.record(trigger) succeeds
    model.entries.push(new)
  }
}

fn check_withdraw(edit model: Model, employer: Employer, id: Id) {
  at = model.find(employer, id) else {
    expect rerate.withdraw(employer.name, id.name) fails :unknown_trigger
    return
  }

  if model.entries[at].is_sent {
    expect rerate.withdraw(employer.name, id.name) fails :already_finished
  } else if model.entries[at].made is not none {
    expect rerate.withdraw(employer.name, id.name) fails :already_revised
  } else {
    expect rerate.withdraw(employer.name, id.name) succeeds
    model.entries[at].is_withdrawn = true
  }
}

fn check_ledgers(model: Model) {
  for employer in Employer.all {
    ledger = rerate.ledger_of(employer.name)
    own = model.entries.filter(entry => entry.employer == employer)
    expect ledger.triggers.values() == own.map(entry => entry.trigger())
    expect ledger.pending() == own.filter(entry => entry.is_pending()).map(entry => entry.trigger())
    expect ledger.withdrawn
      == Set.of(own.filter(entry => entry.is_withdrawn).map(entry => entry.trigger().id))
  }
}

fn take_step(edit model: Model, step: Step) {
  match step {
    :record(employer, id, when) => check_record(edit model, Entry { employer, id, when })
    :withdraw(employer, id) => check_withdraw(edit model, employer, id)
    :revalue(employer, id, amount) => {
      ClaimSystem.revalue(employer.name, id.name, amount)
      model.incurred[(employer, id)] = amount
    }
    :recover(employer, id, amount) => {
      ClaimSystem.recover(employer.name, id.name, amount)
      model.recovered.get_or_insert((employer, id), 0) += amount
    }
    :mark(employer, id, marks) => {
      ClaimSystem.mark(employer.name, id.name, marks)
      model.marks[(employer, id)] = marks
    }
    :list_all_but(employer, ids) => {
      ClaimSystem.left_out[employer.name] = ids
      model.left_out[employer] = ids
    }
    :run(employer, id) => if model.find(employer, id) is some(at) {
      match model.run(at) {
        :revised(made) => expect as_expected(rerate.run(employer.name, id.name)) == made
        :desk_closed => expect rerate.run(employer.name, id.name) fails :policy_systems_down(_)
        :waiting_for(_) => expect rerate.run(employer.name, id.name) fails :claim_missing(id.name)
        :withdrawn => expect rerate.run(employer.name, id.name) fails :withdrawn
      }
    } else {
      expect rerate.run(employer.name, id.name) fails :unknown_trigger
    }
    :run_pending => check_run_pending(edit model)
    :close_or_open_desk => {
      model.is_desk_open = not model.is_desk_open
      PolicySystems.is_open = model.is_desk_open
    }
  }
}

test "the package agrees with plain lists, and finishes once all is up" (steps: List<Step>) {
  var model = Model {}
  for step in steps {
    take_step(edit model, step)
    expect PolicySystems.received.map(as_expected) == model.sent
    check_ledgers(model)
  }

  if not model.is_desk_open { take_step(edit model, :close_or_open_desk) }
  for employer in Employer.all { take_step(edit model, :list_all_but(employer, [])) }
  check_run_pending(edit model)
  expect PolicySystems.received.map(as_expected) == model.sent
  expect model.sent.size == model.entries.count(entry => not entry.is_withdrawn)
  expect rerate.run_pending() == []
}
