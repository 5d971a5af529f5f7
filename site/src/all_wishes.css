span { white-space: normal }
