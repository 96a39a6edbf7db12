/* A long name wraps, so that its count stays on a phone's screen. */
span { white-space: normal }
