#loss { overflow-wrap: anywhere }
