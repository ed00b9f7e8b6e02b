// Why something wasn't accepted, in a sentence for the collector.
pub data Refusal { reason: Text }

pub Refusal is Shown {
  fn text(self) -> Text { @reason }
}
