# files: legacy/webtree.py
