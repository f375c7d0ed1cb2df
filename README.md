# Naive Bayes Trainer

An HTTP service that trains message classifiers from labeled text files.
