# levelcheck

Measures the loudness, peak and noise floor of audiobook chapters, and then finds one volume change
that meets a publisher's limits, or shows why none can.
