// Why a message, or one recipient in it, can't be counted.
pub table Problem | message: Str {
  not_a_report    | "it isn't a delivery status report"
  damaged         | "the report is damaged or cut short"
  several_parts   | "only the first of its status parts was read"
  hidden_message  | "another message may be hidden after its end"
  no_address      | "a recipient has no usable address"
  no_outcome      | "a recipient's action or status is missing or makes no sense"
  no_time         | "a recipient's outcome has no readable date"
  in_the_future   | "a recipient's outcome is dated in the future"
}
