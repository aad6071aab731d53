// Staff enter each trade agreement's terms.
import error
import sql { Row }
import server/db { Tx }
import server/http
import server/verbs { Verbs }
import ./access { Staff }
import ./core/terms { Agreement, Countries, IndirectParts, Terms }
import ./values { Code, Listed, Name, Paging, TariffPrefix, Threshold }

pub fn add_routes(edit router: http.Router<access.Bearer>) {
  router.query("GET /agreements", list_agreements)
  router.query("GET /agreements/:code", show_agreement)
  router.change("PUT /agreements/:code", put_agreement)
  router.change("DELETE /agreements/:code", delete_agreement)
}

data AgreementRow is Row {
  name: Name,
  countries: Countries,
  threshold: Threshold,
  rolls_up: Bool,
  rolls_down: Bool,
  indirect_parts: IndirectParts,
}

data TariffRow is Row { agreement: Code, prefix: TariffPrefix, threshold: Threshold }

fn list_agreements(staff: Staff, edit tx: Tx, paging: Paging) -> db.Page<Listed> {
  tx.page<Listed>(access.agreements(staff), "code", paging.page())
}

fn show_agreement(staff: Staff, edit tx: Tx, code: Code) -> Terms {
  error.found(find(staff, edit tx, code))
}

// The refusal for a code in a body or a query. One in a path gets 404.
pub fn unknown_agreement() -> error.Error {
  error.new(422, "No agreement has that code.", code: "unknown_agreement")
}

pub fn find(staff: Staff, edit tx: Tx, code: Code) -> Terms? {
  AgreementRow { name, countries, threshold, rolls_up, rolls_down, indirect_parts } =
    try tx.one<AgreementRow>("select * from {access.agreements(staff)} where code = {code}")

  tariffs = tx.all<TariffRow>("""
    select * from {access.tariff_thresholds(staff)} where agreement = {code} order by prefix
    """)

  tariff_thresholds = Map.of(tariffs, tariff => (tariff.prefix, tariff.threshold))
  Terms { name, countries, threshold, tariff_thresholds, rolls_up, rolls_down, indirect_parts }
}

fn put_agreement(staff: Staff, edit tx: Tx, code: Code, entered: Terms) {
  tx.execute("""
    insert into {access.agreements(staff)} (
      code, name, countries, threshold, rolls_up, rolls_down, indirect_parts)
    values (
      {code}, {entered.name}, {entered.countries}::text[], {entered.threshold},
      {entered.rolls_up}, {entered.rolls_down}, {entered.indirect_parts}::text[])
    on conflict (code) do update set
      name = excluded.name, countries = excluded.countries, threshold = excluded.threshold,
      rolls_up = excluded.rolls_up, rolls_down = excluded.rolls_down,
      indirect_parts = excluded.indirect_parts
    """)

  tariffs = access.tariff_thresholds(staff)
  tx.execute("delete from {tariffs} where agreement = {code}")
  _ = tx.insert_all(tariffs, entered.tariff_thresholds.map((prefix, threshold) => TariffRow {
    agreement: code,
    prefix,
    threshold,
  }))
}

fn delete_agreement(staff: Staff, edit tx: Tx, code: Code) {
  tx.must_change("delete from {access.agreements(staff)} where code = {code}")
}
