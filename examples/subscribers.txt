# The list's readers
Ann Lee <Ann@example.com>
bob@example.com
Zoe Park <zoe@example.com>
