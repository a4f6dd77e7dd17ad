# Satellite Dodge Approval

An HTTP service that checks a proposed avoidance burn against every known close approach, and
escalates its approval as the remaining ground contacts run out.
