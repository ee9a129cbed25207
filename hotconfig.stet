// Watches a folder of config files, and hands a server each set whose references all resolve.
