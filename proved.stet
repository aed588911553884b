// Proves the rules that span many calls and workers. This file is only here for its proofs.
//
// A World is one employer's part of the three ports, behaving as ports.stet asks. Its methods are
// all that a worker can do to them, and what each requires is what `record`, `withdraw`, `run` and
// `run_pending` claim before they make that call. The methods may come in any order, any number of
// times, so this covers any number of workers, and any call that's late, lost, repeated or followed
// by a crash.

import json
import ./ledger { Ledger }
import ./losses { Claim, ClaimId }
import ./revision { EmployerId, Rating, Revision, Trigger, TriggerId }

// An answer of the claim system's, and how many revisions were in the store at that moment.
type Fetch { claims: Map<ClaimId, Claim>, revision_count: Size }

pub type World {
  stored: Ledger,
  history: List<Ledger>,  // All that the store has held. A worker may be acting on any of these.
  fetches: List<Fetch>,  // In the order that they were answered.
  sources: Map<TriggerId, Size>,  // Which fetch each revision was made from.
  received: List<Revision>,  // All that has reached the policy systems, including repeats.
  applied: List<Revision>,
}
  // A version number stands for just one ledger, which is why the store need only compare those.
  claim @history.size == @stored.version() + 1 and identical(@history[@history.size - 1], @stored)
  claim every version, past in @history { past.version() == version and keeps(@stored, past) }

  claim every fetch in @fetches { fetch.revision_count <= @stored.revisions.size }
  claim every at, fetch in @fetches {
    every earlier in 0..at { @fetches[earlier].revision_count <= fetch.revision_count }
  }

  claim every id, revision in @stored.revisions {
    @sources.get(id) is some(source)
      and source < @fetches.size
      and @fetches[source].revision_count < @stored.revisions.size
      and revision.is_based_on(@fetches[source].claims)
  }
  claim every id, revision in @stored.revisions {
    every other_id, other in @stored.revisions {
      if revision.number < other.number { @sources[id] < @sources[other_id] }
    }
  }

  claim every revision in @received {
    @stored.revisions.get(revision.trigger.id) == revision and revision.number <= @applied.size
  }
  claim every at, revision in @applied {
    @stored.revisions.get(revision.trigger.id) == revision and revision.number == at + 1
  }
  claim @applied.size >= @stored.revisions.size - (if @stored.unsent is none { 0 } else { 1 })

  // By the time that a rating's details change, each trigger with the old ones is settled.
  claim every past in @history {
    every id, earlier in past.triggers {
      every later_id, later in @stored.triggers {
        if not past.triggers.has(later_id) and are_rivals(earlier.rating, later.rating) {
          @stored.withdrawn.has(id) or is_revised_first(@stored, id, later_id)
        }
      }
    }
  }

// These are one rating, with different details.
spec fn are_rivals(a: Rating, b: Rating) -> Bool {
  a.employer == b.employer
    and a.effective_date == b.effective_date
    and (a.window != b.window
      or a.expected_losses != b.expected_losses
      or a.credibility != b.credibility
      or a.plan != b.plan)
}

spec fn is_revised_first(ledger: Ledger, id: TriggerId, other: TriggerId) -> Bool {
  ledger.revisions.get(id) is some(first)
    and if ledger.revisions.get(other) is some(second) { first.number < second.number }
}

// The later ledger has lost nothing, and has reopened no trigger.
spec fn keeps(later: Ledger, past: Ledger) -> Bool {
  (every id, trigger in past.triggers { later.triggers.get(id) == trigger })
    and (every id in past.withdrawn { later.withdrawn.has(id) })
    and every id, revision in past.revisions {
      later.revisions.get(id) == revision and (past.unsent == id or later.unsent != id)
    }
}

pub fn World.new(employer: EmployerId) -> World {
  stored = Ledger.new(employer)
  World { stored, history: [stored], fetches: [], sources: Map(), received: [], applied: [] }
}

// In each of the methods below, `loaded` is the version that the worker last loaded.

pub fn World.save_trigger(edit self, loaded: Size, changed: Ledger, trigger: Trigger) {
  proved require loaded < @history.size and changed.adds_trigger(@history[loaded], trigger)

  if @history[loaded].version() != @stored.version() { return }
  @stored = changed
  @history.push(changed)
}

pub fn World.save_withdrawal(edit self, loaded: Size, changed: Ledger, id: TriggerId) {
  proved require loaded < @history.size and changed.withdraws(@history[loaded], id)

  if @history[loaded].version() != @stored.version() { return }
  @stored = changed
  @history.push(changed)
}

pub fn World.fetch(edit self, claims: Map<ClaimId, Claim>) {
  @fetches.push(Fetch { claims, revision_count: @stored.revisions.size })
}

pub fn World.save_revision(edit self, loaded: Size, changed: Ledger, id: TriggerId, source: Size) {
  proved require loaded < @history.size and source < @fetches.size
  proved require changed.adds_revision(@history[loaded], id, @fetches[source].claims)

  // The fetch came after a load that had as many revisions as this one, so the store had them then.
  proved require @fetches[source].revision_count >= @history[loaded].revisions.size

  if @history[loaded].version() != @stored.version() { return }
  @stored = changed
  @history.push(changed)
  @sources[id] = source
}

pub fn World.send(edit self, loaded: Size, revision: Revision) {
  proved require loaded < @history.size and @history[loaded].unsent_revision() == revision

  @received.push(revision)
  if revision.number > (@applied.last()?.number else 0) { @applied.push(revision) }
}

pub fn World.save_as_sent(edit self, loaded: Size, changed: Ledger) {
  proved require loaded < @history.size and changed.marks_sent(@history[loaded])
  proved require @history[loaded].unsent_revision() is some(due) and @received.has(due)

  if @history[loaded].version() != @stored.version() { return }
  @stored = changed
  @history.push(changed)
}

// Whatever any worker loads, returns or sends for a trigger is the same revision, and the policy
// systems apply it only once.
pub proof fn a_trigger_has_one_revision(world: World) {
  claim every past in world.history {
    every id, revision in past.revisions { world.stored.revisions.get(id) == revision }
  }

  claim every a in world.received {
    every b in world.received {
      if a.trigger.id == b.trigger.id { a == b }
    }
  }

  claim every at, revision in world.applied {
    every earlier in 0..at { world.applied[earlier].trigger.id != revision.trigger.id }
  }
}

// Of two revisions that the policy systems applied, the later was made from a later fetch.
pub proof fn older_valuations_never_replace_newer(world: World, earlier: Size, later: Size) {
  require earlier < later < world.applied.size

  claim world.sources.get(world.applied[earlier].trigger.id) is some(first)
    and world.sources.get(world.applied[later].trigger.id) is some(second)
    and first < second < world.fetches.size
    and world.applied[earlier].is_based_on(world.fetches[first].claims)
    and world.applied[later].is_based_on(world.fetches[second].claims)
}

// Take two revisions that were applied to one rating, from different details. If the store ever
// held one's trigger and not yet the other's, that one was applied first.
pub proof fn an_outdated_rating_never_undoes_a_newer(
  world: World,
  version: Size,
  older: Size,
  newer: Size,
) {
  require version < world.history.size, older < world.applied.size, newer < world.applied.size
  require world.history[version].triggers.has(world.applied[older].trigger.id)
  require not world.history[version].triggers.has(world.applied[newer].trigger.id)
  require are_rivals(world.applied[older].trigger.rating, world.applied[newer].trigger.rating)

  claim older < newer
}

// No employer is charged by an answer that left out the very claim that it was being rerated for.
pub proof fn no_revision_overlooks_its_claim(world: World, at: Size, id: ClaimId) {
  require at < world.applied.size

  spec trigger = world.applied[at].trigger

  claim if trigger.event == :claim_closed(id) or trigger.event == :recovery_received(id) {
    world.sources.get(trigger.id) is some(source)
      and source < world.fetches.size
      and world.fetches[source].claims.has(id)
  }
}

// A trigger that was ever saved is still pending, unless it's kept as withdrawn or the policy
// systems have applied its revision. It isn't enough that they accepted it, since they also accept
// what they ignore.
pub proof fn no_trigger_is_lost(world: World, version: Size, trigger: Trigger) {
  require version < world.history.size, world.history[version].triggers.get(trigger.id) == trigger

  claim world.stored.pending().has(trigger)
    or (world.stored.withdrawn.has(trigger.id) and world.stored.triggers.get(trigger.id) == trigger)
    or any revision in world.applied { revision.trigger == trigger }

  if world.stored.is_finished(trigger.id) {
    number = world.stored.revisions[trigger.id].number
    prove world.applied[number - 1].trigger.id == trigger.id
  }
}

// If the store ever held a trigger as withdrawn, it isn't pending now, and nothing for it has
// reached the policy systems, before or since.
pub proof fn a_withdrawal_is_final(world: World, version: Size, id: TriggerId) {
  require version < world.history.size, world.history[version].withdrawn.has(id)

  claim world.stored.withdrawn.has(id)
  claim every trigger in world.stored.pending() { trigger.id != id }
  claim every revision in world.received { revision.trigger.id != id }
}

// Nobody else's rerate is lost, reopened or changed because staff withdrew a trigger.
pub proof fn a_withdrawal_spares_the_rest(earlier: Ledger, later: Ledger, id: TriggerId) {
  require later.withdraws(earlier, id)

  claim every other, trigger in earlier.triggers {
    other == id or later.pending().has(trigger) == earlier.pending().has(trigger)
  }

  claim later.triggers == earlier.triggers and later.revisions == earlier.revisions
  claim later.unsent_revision() == earlier.unsent_revision()
}

// What a store writes with `json.encode` is never refused or changed when it's read back.
pub proof fn a_ledger_reads_back(ledger: Ledger) {
  claim json.try_decode<Ledger>(json.encode(ledger)) == ledger
}
