#!/bin/sh
# Builds the README's program with real providers. Stet lets a test's fakes do what a program's
# providers may not, so only an importing program shows what the ports allow.
set -eu

package=$PWD
project=$(mktemp -d)
trap 'rm -rf "$project"' EXIT

stet new "$project" tool empty
cd "$project"
stet add "$package" insurer/rerate
echo '  may use tasks' >> package.stet

readme_program() { sed -n '/^```stet$/,/^```$/p' "$package/README.md" | grep -v '^```'; }

# The claim system counts its own calls. With C-2 listed too, the modifier is 1.56.
readme_program | sed \
  -e 's/^type Insurer {}/shared type Insurer { calls: Int = 0 }/' \
  -e 's/current_claims(self\(.*\)/current_claims(edit self\1\n    @calls += 1\n    Console.print("call {@calls}")/' \
  -e 's/})\]))$/}), ("C-2", Claim { valuations: [Valuation { ..closed, incurred: 95_000_00 }] })]))/' \
  > src/main.stet
test "$(stet run src/main.stet)" = "$(printf 'call 1\n1.56 from 2026-07-01')"

# The claim system makes an HTTP request.
sed -i 's/^limits .*/&\n  may connect to 127.0.0.1:9/' package.stet
readme_program | sed \
  -e 's/^import time .*/&\nimport web/' \
  -e 's|.*fn current_claims.*|&\n    _ = web.send("http://127.0.0.1:9/claims")|' \
  > src/main.stet
stet build src/main.stet --dev -o tmp/http

# Every operation of every port changes its provider, makes a request and starts a child process.
sed -i 's/^  may run nothing/  may run true/' package.stet
cat > src/main.stet <<'END'
import exec
import insurer/rerate { ClaimSystem, Ledger, LedgerStore, PolicySystems, Rating, Revision }
import web

type Busy { calls: Int = 0 }

fn Busy.work(edit self) -> Text {
  @calls += 1
  _ = web.send("http://127.0.0.1:9/")
  _ = exec.run("true") catch e { return "{e}" }
  "call {@calls}"
}

Busy is LedgerStore {
  fn load(edit self, _employer: Str) -> LedgerStore.load { :down(@work()) }
  fn save(edit self, _ledger: Ledger, _version: Int) -> LedgerStore.save { :down(@work()) }
  fn pending(edit self) -> LedgerStore.pending { :down(@work()) }
}

Busy is ClaimSystem {
  fn current_claims(edit self, _rating: Rating) -> ClaimSystem.current_claims { :down(@work()) }
}

Busy is PolicySystems {
  fn send(edit self, _revision: Revision) -> PolicySystems.send { :down(@work()) }
}

fn main() {
  with LedgerStore = Busy {}, ClaimSystem = Busy {}, PolicySystems = Busy {} {
    for trigger in rerate.ledger_of("acme").pending() {
      rerate.record(trigger)
      _ = rerate.run("acme", trigger.id)
      rerate.withdraw("acme", trigger.id)
    }

    _ = rerate.run_pending()
  }
}
END
stet check

# The store and the claim system are in Postgres.
stet add sql
cat > src/main.stet <<'END'
import insurer/rerate { Claim, Ledger, Rating, Revision, Trigger, Valuation, Window }
import insurer/rerate { ClaimSystem, LedgerStore, PolicySystems }
import json
import server/db { Db }
import sql { Row }
import time { Date }

type Tables {}

Tables is db.Schema {
  steps = [
    db.step("create_tables", """
      create table ledgers (employer text primary key, version bigint not null, doc text not null);
      create table claims (employer text not null, id text not null, incurred bigint not null);
      insert into claims values ('acme', 'C-1', 2500000), ('acme', 'C-2', 9500000)
      """),
  ]
}

data ClaimRow is Row { id: Text, incurred: Int }

type Postgres {}

Postgres is LedgerStore {
  fn load(self, employer: Str) -> LedgerStore.load {
    {
      doc = db.one<Text>("select doc from ledgers where employer = {employer}") else return :missing
      :found(json.decode<Ledger>(doc))
    } catch e {
      :down("{e}")
    }
  }

  fn save(self, ledger: Ledger, expected_version: Int) -> LedgerStore.save {
    saved = db.transaction(tx => tx.execute_one<Int>("""
      insert into ledgers values ({ledger.employer}, {ledger.version()}, {json.encode(ledger)})
      on conflict (employer) do update set version = excluded.version, doc = excluded.doc
      where ledgers.version = {expected_version} returning version
      """)) catch e { return :down("{e}") }
    if saved is none { :conflict } else { :saved }
  }

  fn pending(self) -> LedgerStore.pending {
    {
      docs = db.all<Text>("select doc from ledgers order by employer")
      :found(docs.flat_map(doc => json.decode<Ledger>(doc).pending()))
    } catch e {
      :down("{e}")
    }
  }
}

Postgres is ClaimSystem {
  fn current_claims(self, rating: Rating) -> ClaimSystem.current_claims {
    rows = db.all<ClaimRow>("select id, incurred from claims where employer = {rating.employer}")
      catch e { return :down("{e}") }
    date = rating.effective_date
    :found(Map.of(rows, row => {
      (row.id, Claim { valuations: [Valuation { date, incurred: row.incurred }] })
    }))
  }
}

Postgres is PolicySystems {
  fn send(self, _revision: Revision) -> PolicySystems.send { :accepted }
}

fn main() {
  start = Date { year: 2026, month: 7, day: 1 }
  rating = Rating {
    employer: "acme",
    effective_date: start,
    window: Window { first_day: start, last_day: Date { year: 2026, month: 12, day: 31 } },
    expected_losses: 50_000_00,
    credibility: 0.4,
  }

  var opened = db.open_from_settings(db.all_serializable())
  opened.migrate<Tables>()
  with Db = opened {
    with LedgerStore = Postgres {}, ClaimSystem = Postgres {}, PolicySystems = Postgres {} {
      rerate.record(Trigger { id: "T-1", rating, event: :claim_closed("C-1"), date: start })
      for outcome in rerate.run_pending() {
        if outcome is :revised(revision) { Console.print("{revision.modifier}") }
      }
    }
  }
}
END
stet build src/main.stet --dev -o tmp/postgres
