test cleaned {
  "O’Ne\u{200b}il‘s,\u{a0}St. Jo's", :picking         => "O’Neil‘s,\u{a0}St. Jo's"
  "O’Ne\u{200b}il‘s,\u{a0}St. Jo's", :finding         => "O'Neil's,St.Jo's"
  "O’Ne\u{200b}il‘s,\u{a0}St. Jo's", :listing         => "ONeils  St  Jos"
  "O’Ne\u{200b}il‘s,\u{a0}St. Jo's", :earlier_listing => "ONeil‘s  St  Jos"
}
