// What collectors saw of one product in one month. There's no place for an estimate in here: those
// are worked out when a series is read.
import ./prices { Price }

// `price` is none if the product was missing.
pub data Report { collector: Text, at: Moment, price: Price? }

pub data Entry { shop: Text, group: Text, first: Report }

pub fn Entry.keeps_reports_of(self, earlier: Entry) -> Bool { @first == earlier.first }
