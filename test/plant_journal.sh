# A helper for the scripts that need a journal too large to type in.
#
# plant_journal FOLDER CODE: writes the journal that this awk code describes. The code adds all the
# stops, and then at least one entry. Stops are counted from 0, and stop N reads "Step N".
#   stop(N, FIELDS)                adds stop N to the map
#   entry(DATE, EVENT, N, FIELDS)  adds an entry about stop N to the log
# EVENT is JSON. So is FIELDS, which has any further fields, and can be left out.
plant_journal() {
  mkdir -m 700 "$1"
  awk 'function step(n, fields) {
    return "\"step\":{\"words\":\"Step " n "\",\"distance\":\"hour\"}" (fields ? "," fields : "")
  }
  function stop(n, fields) {
    printf "%s{%s}", (stops_written++ ? "," : "{\"roads\":{\"stops\":["), step(n, fields)
  }
  function entry(date, event, n, fields) {
    printf "%s", (entries_written++ ? "," : "]},\"log\":[")
    printf "{\"date\":\"%s\",\"event\":%s,\"stop\":%d,%s}", date, event, n, step(n, fields)
  }
  BEGIN {
    '"$2"'
    print "]}"
  }' > "$1/journal.json"
}
