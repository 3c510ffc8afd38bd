// A chart as it's drawn with today's data.
import json { Json }
import ./color { Color }
import ./shapes { Kind }

// The ids of a chart and of the dashboard that it's on.
pub data Place { dashboard: Text, chart: Text }
pub Place is Json

// A series that isn't labeled is named only in the legend.
pub data Series { category: Text, color: Color, is_labeled: Bool }

// The series are in drawing order, and no two have the same category.
pub data Chart { place: Place, kind: Kind, background: Color, series: List<Series> }
