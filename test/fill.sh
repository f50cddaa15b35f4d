# The other scripts read this in. It isn't a test, so it has no first line that names a shell.

# fill PROJECTS CABINETS PRICE [CUSTOMER]
# Adds projects to the store "shop", each with one design of cabinets B1, B2 and so on. Unless a
# customer is given, they're named Customer1, Customer2 and so on.
fill() {
  awk -v projects="$1" -v cabinets="$2" -v price="$3" -v customer="${4:-}" 'BEGIN {
    for (p = 1; p <= projects; p++) {
      print "project add " (customer == "" ? "Customer" p : customer)
      print "design add last Oak"
      for (c = 1; c <= cabinets; c++) print "cabinet add last last B" c " " price
    }
  }' | "$PROGRAM" shop batch > /dev/null
}
