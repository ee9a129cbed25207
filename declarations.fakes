// The declarations of a small router, which several modules' tests share.

pub const router_rules: List<ReferenceRule> = [
  reference_rule("route", "pool", "pool"),
  reference_rule("route", "tier", "tier"),
]

pub fn reference_rule(from_kind: Str, key: Str, to_kind: Str) -> ReferenceRule {
  ReferenceRule { from_kind, key, to_kind }
}

pub fn router_kinds(
  rate: Allowed = :number(1, 10_000),
  balance: Allowed = :words(["round_robin", "least_busy"]),
) -> List<DeclaredKind> {
  [
    DeclaredKind {
      name: "route",
      is_required: true,
      keys: [required_key("prefix"), required_key("pool"), optional_key("tier")],
    },
    DeclaredKind {
      name: "pool",
      is_required: false,
      keys: [
        DeclaredKey { ..required_key("server"), may_repeat: true },
        optional_key("balance", balance),
      ],
    },
    DeclaredKind { name: "tier", is_required: false, keys: [required_key("rate", rate)] },
  ]
}

pub fn kinds_with_defaults() -> List<DeclaredKind> {
  var kinds = router_kinds()
  kinds[0].keys[2].default = "free"
  kinds[1].keys[1].default = "round_robin"
  retry_on = optional_key("retry_on", :number(400, 599))
  kinds[1].keys.push(DeclaredKey { ..retry_on, may_repeat: true, default: "503" })
  kinds
}

pub fn required_key(name: Str, allowed: Allowed = :text) -> DeclaredKey {
  DeclaredKey { name, is_required: true, may_repeat: false, allowed }
}

pub fn optional_key(name: Str, allowed: Allowed = :text) -> DeclaredKey {
  DeclaredKey { name, is_required: false, may_repeat: false, allowed }
}
