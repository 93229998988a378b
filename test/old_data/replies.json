{
  "/reports/06647661e2404039b26dd805700952de": "{\"id\":\"06647661e2404039b26dd805700952de\",\"name\":\"A year\",\"first_day\":\"2026-01-01\",\"last_day\":\"2026-12-31\",\"status\":\"filed\",\"filed_at\":\"2027-01-07T08:11:11.401Z\",\"filed_by\":\"dana\",\"shipments\":[{\"id\":\"06647661e23c58007c219b4b26b29c49\",\"quantity\":1}],\"pins\":[]}",
  "/reports/06647661e2404039b26dd805700952de/totals": "{\"id\":\"06647661e2404039b26dd805700952de\",\"name\":\"A year\",\"first_day\":\"2026-01-01\",\"last_day\":\"2026-12-31\",\"status\":\"filed\",\"filed_at\":\"2027-01-07T08:11:11.401Z\",\"filed_by\":\"dana\",\"complete\":true,\"total\":{\"grams\":\"5\",\"recycled_grams\":\"0\",\"recycled_percent\":\"0.00\",\"materials\":[{\"material\":\"pe\u2011ld\",\"grams\":\"5\",\"recycled_grams\":\"0\",\"recycled_percent\":\"0.00\"}],\"levels\":[{\"level\":\"pack\",\"grams\":\"5\",\"recycled_grams\":\"0\",\"recycled_percent\":\"0.00\",\"materials\":[{\"material\":\"pe\u2011ld\",\"grams\":\"5\",\"recycled_grams\":\"0\",\"recycled_percent\":\"0.00\"}]},{\"level\":\"case\",\"grams\":\"0\",\"recycled_grams\":\"0\",\"recycled_percent\":null,\"materials\":[]},{\"level\":\"pallet\",\"grams\":\"0\",\"recycled_grams\":\"0\",\"recycled_percent\":null,\"materials\":[]}]},\"declared_so_far\":null,\"missing\":[],\"components\":[{\"supplier\":\"bolt\",\"code\":\"wrap\",\"name\":\"Wrap\",\"count\":\"1\",\"revision\":1}]}",
  "/components/bolt/wrap": "{\"supplier\":\"bolt\",\"code\":\"wrap\",\"name\":\"Wrap\",\"declaration\":{\"revision\":1,\"declared_at\":\"2027-01-07T08:11:11.398Z\",\"materials\":[{\"material\":\"pe\u2011ld\",\"grams\":5.000000,\"recycled_percent\":0.0000}]}}",
  "/components/bolt/wrap/revisions": "{\"items\":[{\"revision\":1,\"declared_at\":\"2027-01-07T08:11:11.398Z\",\"materials\":[{\"material\":\"pe\u2011ld\",\"grams\":5.000000,\"recycled_percent\":0.0000}]}],\"next\":null}",
  "/materials": "{\"items\":[{\"material\":\"pe\u2011ld\",\"components\":1,\"suppliers\":[\"bolt\"]}],\"next\":null}",
  "/assemblies/06647661e23c58007c219b4b26b29c49/totals": "{\"id\":\"06647661e23c58007c219b4b26b29c49\",\"name\":\"A pack\",\"level\":\"pack\",\"complete\":true,\"total\":{\"grams\":\"5\",\"recycled_grams\":\"0\",\"recycled_percent\":\"0.00\",\"materials\":[{\"material\":\"pe\u2011ld\",\"grams\":\"5\",\"recycled_grams\":\"0\",\"recycled_percent\":\"0.00\"}]},\"declared_so_far\":null,\"missing\":[],\"components\":[{\"supplier\":\"bolt\",\"code\":\"wrap\",\"name\":\"Wrap\",\"count\":\"1\",\"revision\":1}]}"
}
