hgroup p { overflow-wrap: anywhere }
