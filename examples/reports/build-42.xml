<?xml version="1.0" encoding="UTF-8"?>
<testsuite name="shop">
  <testcase classname="pages" name="home" time="60"><failure message="timed out"/></testcase>
  <testcase classname="pages" name="search" time="1.35"/>
</testsuite>
