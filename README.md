# Payment Integration Proving Ground

An HTTP service that feeds a shop's developer awkward sequences of pretend payment notices.
