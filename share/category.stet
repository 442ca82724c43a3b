// The kinds of equipment, in the order that lists show them.
pub table Category | label: Str {
  moving           | "Moving lights"
  led              | "LED fixtures"
  conventional     | "Conventionals"
  followspot       | "Followspots"
  control          | "Control"
  power            | "Dimming and power"
  rigging          | "Rigging"
  effects          | "Effects"
  other            | "Other"
}
