expect check(true, "up is up") succeeds
expect check(false, "up is down") fails Broken { rule: "up is down" }
