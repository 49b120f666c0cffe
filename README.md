# Dental Formula Matcher

Says which reference animals a broken jaw could still belong to. SPEC.md describes it.
