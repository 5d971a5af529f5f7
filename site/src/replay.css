details p { overflow-wrap: anywhere }
