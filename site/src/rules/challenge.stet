// A friend's points, as they travel in a link such as "?banquet=7&friend=88-45-100-7-63-92-14-71".
import ./banquet { course_count }
import ./score { Points }

// The points are in the order of the banquet's courses.
pub fn write(points: [Points]) -> Text { points.map(earned => "{earned}").join("-") }

// Gives none unless the text is a whole card, so that a total is always out of the same 800.
pub fn read(text: Str) -> List<Points>? {
  claim if result is some(points) { points.size == course_count }

  var points = List<Points>()
  for part in text.split('-') { points.push(try Points.of(try part.to_int())) }
  if points.size != course_count { return none }
  points
}
