// The ways in which a shortage could vanish from the history, which therefore points them out.
pub table Mark | label: Str {
  corrected    | "Corrected after count"
  canceled     | "Canceled after count"
  changed      | "Changed by check"
}
