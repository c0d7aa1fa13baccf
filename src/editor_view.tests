// A word of three parts, whose draft by hand and two sides take three rows of the list.
test share_rows {
  24, 3, 3 => Layout { diagram_rows: 3, has_diagram_border: true, evidence_rows: 6 }
  13, 3, 3 => Layout { diagram_rows: 3, has_diagram_border: true, evidence_rows: 1 }
  12, 3, 3 => Layout { diagram_rows: 3, has_diagram_border: false, evidence_rows: 2 }
  10, 3, 3 => Layout { diagram_rows: 2, has_diagram_border: false, evidence_rows: 1 }
  0, 3, 3  => Layout { diagram_rows: 1, has_diagram_border: false, evidence_rows: 1 }
}
