import json

test "a saved stroke is read just if its parts are on it, whatever the numbers" (
  x: Int,
  prick: Int,
  valve: Int,
) {
  for (right, hole, tap) in [(x, 0, 0), (100, prick, 0), (100, 0, valve), (x, prick, valve)] {
    line = `"line":{"corners":[{"x":0,"y":9},{"y":9,"x":` + "{right}" + `}]}`
    parts = `"pricks":[{"aim":0,"along":` + "{hole}" + `}],"valves":[{"along":` + "{tap}" + `}]`
    length = max(right, 1)
    is_sound = 0 <= right <= 1200 and 0 <= hole <= length and 0 <= tap < length
    found = json.try_decode<Drawing>(`{"strokes":[{` + "{line},{parts}" + `}]}`)
    expect (found is not none) == is_sound
  }
}
