// Staff enter each trade agreement's terms.
import json { Json }
import server/db { Tx }
import server/http { Staff }
import server/verbs { Verbs }
import ./access
import ./values { Code, Country, Name, Threshold }

pub fn add_routes(edit router: http.Router<Text>) {
  router.change("PUT /agreements/:code", put_agreement)
}

type Countries = List<Country> where 1 <= it.size <= 300

data Terms is Json { name: Name, countries: Countries, threshold: Threshold, rolls_up: Bool }

fn put_agreement(staff: Staff<Text>, edit tx: Tx, code: Code, terms: Terms) {
  tx.execute("""
    insert into {access.agreements(staff)} (code, name, countries, threshold, rolls_up)
    values ({code}, {terms.name}, {terms.countries}::text[], {terms.threshold}, {terms.rolls_up})
    on conflict (code) do update set
      name = excluded.name, countries = excluded.countries, threshold = excluded.threshold,
      rolls_up = excluded.rolls_up
    """)
}
