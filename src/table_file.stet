// The files in a table's folder. Each has its case's name.
pub type TableFile =
  | records   // the pages (page.stet), and the line of waiting commands (line.stet)
  | journal   // the journal's entries with even numbers (journal_files.stet)
  | journal2  // those with odd numbers
  | progress  // how far the newest entry has got
  | extremes  // each page's lowest and highest price (extremes.stet)
  | costs     // what each search cost (costs.stet)
