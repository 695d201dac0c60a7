// The files in examples/, for tests to start from.
import json
import time
import ./tariff { Tariff }
import ./visit { Visit }

pub const tariff_json: Str = embed "../examples/tariff.json"
pub const visit_json: Str = embed "../examples/visit.json"
pub const invoice_text: Str = embed "../examples/invoice.txt"
pub const invoice_json: Str = embed "../examples/invoice.json"

pub fn sample_tariff() -> Tariff { json.decode_strict<Tariff>(tariff_json) }
pub fn sample_visit() -> Visit { json.decode_strict<Visit>(visit_json) }

pub fn moment(text: Str) -> Moment { time.parse(text) else panic("that's a time") }
