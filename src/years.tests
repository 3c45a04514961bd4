import server/scenarios
import ./district { add_account, log_in, policy_form, with_server }

with scenarios

test "the office sets a year's policy, and principals read it" {
  with_server(() => {
    admin = log_in("admin")
    _ = add_account(admin, "pat", "principal")
    pat = log_in("pat")
    expect pat.put("/years/2027", policy_form).status() == 403
    expect admin.put("/years/2027", policy_form).status() == 201
    expect admin.put("/years/2027", policy_form.replace(":25", ":24")).status() == 200

    years = pat.get("/years")
    expect years.text_at("items.0.year") == "2027"
    expect years.text_at("items.0.last_day") == "2028-06-09"
    expect years.json_at("items.0.class_sizes") == `{"lower":20,"upper":24}`
    expect years.json_at("items.0.aide_ratios") == `{"aide":2.50,"tutor":1.33}`
  })
}

test "a policy that makes no sense is refused" {
  with_server(() => {
    admin = log_in("admin")
    slips = [
      ("2028-06-09", "2027-08-15"),
      ("2028-06-09", "9999-12-31"),
      ("2028-06-09", "2028-02-30"),
      (`"lower":20`, `"lower":0`),
      (`"lower":20,"upper":25`, ""),
      (`"lower"`, `"Lower"`),
      (`"protected_limit":1`, `"protected_limit":-1`),
      ("2.5", "0"),
      ("2.5", "2.505"),
      ("tutor", "teacher"),
    ]

    for (right, wrong) in slips {
      expect admin.put("/years/2027", policy_form.replace(right, wrong)).status() == 400
    }
  })
}

test "two years can't share a date" {
  with_server(() => {
    admin = log_in("admin")
    _ = admin.put("/years/2027", policy_form)
    next = policy_form.replace("2028-06-09", "2029-06-08")
    overlapping = admin.put("/years/2028", next.replace("2027-08-16", "2028-06-09"))
    expect overlapping.text_at("error") == "years_overlap"
    expect admin.put("/years/2028", next.replace("2027-08-16", "2028-06-10")).status() == 201
  })
}
