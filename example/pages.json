{
  "/dashboards": {"dashboards": ["sales", "ops"]},
  "/dashboards/sales": {
    "title": "Sales",
    "style": {"extends": "team"},
    "charts": [
      {"id": "revenue", "title": "Revenue", "kind": "line", "query": "revenue", "labels_all": true},
      {"id": "share", "title": "Share", "kind": "pie", "query": "share"},
      {"id": "forecast", "title": "Forecast", "kind": "line", "query": "forecast"}
    ]
  },
  "/dashboards/ops": {
    "title": "Operations",
    "style": {"extends": "company"},
    "charts": [{"id": "jobs", "title": "Jobs", "kind": "stacked_bar", "query": "jobs"}]
  },
  "/themes/company": {
    "palette": ["#1f77b4", "#ff7f0e", "#2ca02c", "#d62728"],
    "colors": {"Passed": "#2ca02c", "Failed": "#d62728"},
    "locked": ["Passed", "Failed"]
  },
  "/themes/team": {"extends": "company", "background": "#fafafa"},
  "/series?query=revenue": {
    "series": [
      {"category": "US", "values": [90, 95, 97]},
      {"category": "EMEA", "values": [40, 55, 42]},
      {"category": "APAC", "values": [45, 50, 52]}
    ]
  },
  "/series?query=share": {
    "series": [
      {"category": "US", "values": [50]},
      {"category": "APAC", "values": [28]},
      {"category": "EMEA", "values": [22]}
    ]
  },
  "/series?query=jobs": {
    "series": [
      {"category": "Passed", "values": [31, 28, 35]},
      {"category": "Failed", "values": [2, 0, 4]}
    ]
  }
}
