# commitring
A record ring where several threads reserve space, fill it at the same time, and commit, shrink or
abandon their records in any order.
