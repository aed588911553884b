// Rerates one employer, with the ledgers and the claims in Postgres. It prints 1.56.
//
// To try it, copy examples/postgres out of the package, and add the package to it as README.md
// says. Then `stet run src/main.stet` runs it on a development database.

import json
import sql { Row }
import time { Date }
import insurer/rerate { Claim, Ledger, Rating, Revision, Trigger, Valuation, Window }
import insurer/rerate { ClaimSystem, LedgerStore, PolicySystems }
import server/db { Db }

// The two sample claims stand in for the claim system's own data.
type Tables {}

Tables is db.Schema {
  steps = [
    db.step(
      "create_tables",
      """
        create table ledgers (employer text primary key, version bigint not null, doc text not null);
        create table claims (employer text not null, id text not null, incurred bigint not null);
        insert into claims values ('acme', 'C-1', 2500000), ('acme', 'C-2', 9500000)
        """,
    ),
  ]
}

data ClaimRow is Row { id: Text, incurred: Int }

type Postgres {}

Postgres is LedgerStore {
  fn load(self, employer: Str) -> LedgerStore.load {
    {
      doc = db.one<Text>("select doc from ledgers where employer = {employer}") else return :missing
      :found(json.decode<Ledger>(doc))
    } catch e {
      :down("{e}")
    }
  }

  // One statement compares the version and writes, so of two workers that race, only one saves.
  fn save(self, ledger: Ledger, expected_version: Int) -> LedgerStore.save {
    saved = db.transaction(tx => tx.execute_one<Int>("""
      insert into ledgers values ({ledger.employer}, {ledger.version()}, {json.encode(ledger)})
      on conflict (employer) do update set version = excluded.version, doc = excluded.doc
      where ledgers.version = {expected_version} returning version
      """)) catch e {
      return :down("{e}")
    }

    if saved is none { :conflict } else { :saved }
  }

  fn pending(self) -> LedgerStore.pending {
    {
      docs = db.all<Text>("select doc from ledgers order by employer")
      :found(docs.flat_map(doc => json.decode<Ledger>(doc).pending()))
    } catch e {
      :down("{e}")
    }
  }
}

Postgres is ClaimSystem {
  fn current_claims(self, rating: Rating) -> ClaimSystem.current_claims {
    rows = db.all<ClaimRow>(
      "select id, incurred from claims where employer = {rating.employer}"
    ) catch e {
      return :down("{e}")
    }

    date = rating.effective_date
    :found(Map.of(rows, row => {
      (row.id, Claim { valuations: [Valuation { date, incurred: row.incurred }] })
    }))
  }
}

// A real one would pass the revision on, and ignore one whose number it has already had.
Postgres is PolicySystems {
  fn send(self, _revision: Revision) -> PolicySystems.send { :accepted }
}

fn main() {
  start = Date { year: 2026, month: 7, day: 1 }
  rating = Rating {
    employer: "acme",
    effective_date: start,
    window: Window { first_day: start, last_day: Date { year: 2026, month: 12, day: 31 } },
    expected_losses: 50_000_00,
    credibility: 0.4,
  }

  var opened = db.open_from_settings(db.all_serializable())
  opened.migrate<Tables>()
  with Db = opened {
    with LedgerStore = Postgres {}, ClaimSystem = Postgres {}, PolicySystems = Postgres {} {
      rerate.record(Trigger { id: "T-1", rating, event: :claim_closed("C-1"), date: start })
      for outcome in rerate.run_pending() {
        if outcome is :revised(revision) { Console.print("{revision.modifier}") }
      }
    }
  }
}
