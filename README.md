# Dinghy Race Course Setter

A web page for setting a race course that a mixed fleet can finish in time. SPEC.md has the brief.
