.zone-time { margin-inline-start: auto; white-space: nowrap }
